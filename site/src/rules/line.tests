import ./samples

test "seven fish come on the first day, and all twelve by the fourth" {
  expect clients(1, []) == [Fish.gus, :pia, :dot, :morag, :zip, :humbug, :rio]
  expect [2, 3, 4].map(day => clients(day, []).size) == [9, 11, 12]
}

test "the keenest come first, and those that know of a bite stay away" {
  incidents = [
    samples.incident(:cleaned, :rio, seen_by: [:zip]),
    samples.incident(:bit, :gus, seen_by: [:pia], hidden_from: [:dot]),
  ]
  expect clients(2, incidents) == [Fish.rio, :zip, :dot, :morag, :humbug, :bertha, :sunny]
  expect passers_by(incidents) == [Fish.gus]
}
