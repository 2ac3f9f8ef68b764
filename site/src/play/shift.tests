import ../rules/samples

fn run(edit shift: Shift, seconds: Int) {
  for _ in 0..seconds * ticks_per_second { shift.tick() }
}

fn first_day() -> Shift { Shift(1, Chronicle(), 7) }

fn clients(shift: Shift) -> List<Fish> {
  shift.swimmers.filter(swimmer => swimmer.is_client()).map(swimmer => swimmer.fish)
}

test "the first to arrive is served, and the rest of its group wait" {
  var shift = first_day()
  run(edit shift, 5)
  expect clients(shift) == [Fish.gus, :pia, :dot, :morag]
  expect shift.served() == 0
}

test "a visitor gives up after nine seconds, and holds it against the cleaner" {
  var shift = first_day()
  run(edit shift, 9)
  expect clients(shift).has(:pia)
  run(edit shift, 1)
  expect clients(shift) == [Fish.gus, :dot, :morag]
  expect shift.opinion_of(:pia) == :wary
}

test "locals wait until dusk" {
  var shift = first_day()
  run(edit shift, 80)
  expect shift.ticks == ticks_per_day and shift.chronicle.visits.size == 7
  for visit in shift.chronicle.visits {
    expect visit.ending == if visit.fish.is_local() { Ending.dusk } else { Ending.gave_up }
  }
}

test "a local that shuns the station swims past and looks, but pays no visit" {
  var chronicle = Chronicle()
  chronicle.add_incident(samples.incident(:bit, :gus))
  var shift = Shift(2, chronicle, 7)
  run(edit shift, 5)
  expect shift.onlookers(:pia).any(onlooker => onlooker.fish == :gus)
  run(edit shift, 70)
  expect shift.chronicle.visits_of(:gus).is_empty()
  expect shift.swimmers.all(swimmer => swimmer.fish != :gus)
}
