import ../rules/samples

fn verdict_after(incidents: [Incident]) -> Verdict {
  var game = Career { ..Career(1), days: 5 }
  for incident in incidents { game.chronicle.add_incident(incident) }
  verdict(game)
}

test "the verdict depends on whether there were bites, and on who saw them" {
  expect verdict_after([samples.incident(:cleaned, :gus)]) == :saint
  expect verdict_after([samples.incident(:bit, :gus, hidden_from: [:dot])]) == :discreet
  expect verdict_after([samples.incident(:bit, :gus, seen_by: [:dot, :pia])]) == :rogue
  expect verdict_after([samples.incident(:bit, :gus, seen_by: [:dot, :pia, :zip])]) == :notorious
}
