import ../rules/samples

fn timetable(day: Int, incidents: [Incident], venue: Venue = :coral_head) -> Text {
  arrivals(day, venue, incidents)
    .map(arrival => {
      name = if arrival.is_passing { "({arrival.fish.title})" } else { "{arrival.fish.title}" }
      "{name} {arrival.tick / ticks_per_second}"
    })
    .join(", ")
}

test "the line comes in fours, a second apart, and a local that shuns it passes with a group" {
  incidents = [
    samples.incident(:cleaned, :rio, seen_by: [:zip]),
    samples.incident(:bit, :gus, seen_by: [:pia, :morag]),
  ]
  expect timetable(2, incidents)
    == "Rio 0, (Gus) 0, Zip 1, Dot 2, Humbug 3, Bertha 37, (Morag) 37, Sunny 38"
}

test "if the whole reef shuns the station, the locals pass four seconds apart and no visitor comes" {
  expect timetable(5, [samples.incident(:bit, :gus, seen_by: Fish.all)])
    == "(Gus) 0, (Dot) 4, (Morag) 8, (Humbug) 12, (Bertha) 16, (Slink) 20, (Mabel) 24"
}

test "the Grotto's line is grouped by its own length, and a local that shuns it still passes" {
  expect timetable(4, [samples.incident(:bit, :dot, seen_by: [:pia])], venue: :grotto)
    == "Gus 0, (Dot) 0, Morag 1, Humbug 2, Bertha 3, Slink 37, Mabel 38"
}
