import ./samples

test "seven fish come on the first day, and all twelve by the fourth" {
  expect clients(1, :coral_head, []) == [Fish.gus, :pia, :dot, :morag, :zip, :humbug, :rio]
  expect [2, 3, 4].map(day => clients(day, :coral_head, []).size) == [9, 11, 12]
}

test "the keenest come first, and those that know of a bite stay away" {
  incidents = [
    samples.incident(:cleaned, :rio, seen_by: [:zip]),
    samples.incident(:bit, :gus, seen_by: [:pia], hidden_from: [:dot]),
  ]
  expect clients(2, :coral_head, incidents)
    == [Fish.rio, :zip, :dot, :morag, :humbug, :bertha, :sunny]
  expect passers_by(incidents) == [Fish.gus]
}

test "the Sandbar has the usual line, and the Grotto has it without its visitors" (
  day: u8,
  incidents: List<Incident>,
) {
  usual = clients(day, :coral_head, incidents)
  expect clients(day, :sandbar, incidents) == usual
  expect clients(day, :grotto, incidents) == usual.filter(fish => fish.is_local())
}
