import ./opinion
import ./samples

fn visit(fish: Fish, day: Int) -> Visit {
  Visit { fish, day, brought: 5, picked: 5, bites: 0, ending: :spotless }
}

test "each fish has its own visits, in order" {
  var chronicle = Chronicle()
  for each in [visit(:gus, 1), visit(:bertha, 2), visit(:gus, 2)] { chronicle.add_visit(each) }
  expect chronicle.visits_of(:gus) == [visit(:gus, 1), visit(:gus, 2)]
  expect chronicle.visits_of(:bertha) == [visit(:bertha, 2)]
  expect chronicle.visits_of(:pia).is_empty()
}

test "a fish's memories leave out what was hidden from it" {
  var chronicle = Chronicle()
  chronicle.add_incident(samples.incident(:cleaned, :gus, seen_by: [:dot]))
  chronicle.add_incident(samples.incident(:bit, :pia, hidden_from: [:dot]))
  chronicle.add_incident(samples.incident(:bit, :dot))
  expect chronicle.memories_of(:dot) == [
    Memory { moment: 0, impression: 1, trust_after: 1 },
    Memory { moment: 2, impression: -8, trust_after: -7 },
  ]
}

test "a fish's memories add up to its trust" (chronicle: Chronicle, fish: Fish) {
  latest = chronicle.memories_of(fish).last()?.trust_after else 0
  expect latest == opinion.trust_of(fish, chronicle.incidents)
}

test "a chronicle reads back exactly as it was saved" (chronicle: Chronicle) {
  expect json.try_decode<Chronicle>(json.encode(chronicle)) == chronicle
}
