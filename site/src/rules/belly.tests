test "a belly holds no more than 100" {
  var belly = Belly()
  for _ in 0..4 { belly.fill(:slime) }
  expect belly.percent() == 100
}

test "a day burns just its tide's hunger, and an empty belly stays at 0" {
  var belly = Belly()
  for _ in 0..ticks_per_day { belly.burn_for_a_tick(:calm, :coral_head) }
  expect belly.percent() == 15
  for _ in 0..ticks_per_day { belly.burn_for_a_tick(:calm, :coral_head) }
  expect belly.is_empty()
}
