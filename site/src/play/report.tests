import ../rules/fish { Fish }
import ../rules/samples

fn game_after(incidents: [Incident], clients: [Fish]) -> Career {
  var game = Career { ..Career(1), days: 5 }
  for fish in clients { game.chronicle.add_visit(samples.visit(fish)) }
  for incident in incidents { game.chronicle.add_incident(incident) }
  game
}

fn verdict_after(incidents: [Incident]) -> Verdict { verdict(game_after(incidents, Fish.all)) }

test "the verdict depends on whether there were bites, and on who saw them" {
  expect verdict_after([samples.incident(:cleaned, :gus)]) == :saint
  expect verdict_after([samples.incident(:bit, :gus, hidden_from: [:dot])]) == :discreet
  expect verdict_after([samples.incident(:bit, :gus, seen_by: [:dot, :pia])]) == :rogue
  expect verdict_after([samples.incident(:bit, :gus, seen_by: [:dot, :pia, :zip])]) == :notorious
}

test "the score and the verdict count only fish that have had a visit" {
  bite = samples.incident(:bit, :gus, seen_by: [:dot])
  game = game_after([bite], [:gus, :dot, :morag, :pia, :zip, :rio])
  expect game.regulars().size == 4 and game.score() == 80 and verdict(game) == :notorious
  expect verdict(game_after([bite], Fish.all[..7])) == :rogue
}
