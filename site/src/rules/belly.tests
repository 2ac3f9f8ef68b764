import ./samples { fed }

test "a belly holds no more than 100" {
  var belly = Belly()
  for _ in 0..4 { belly.fill(:slime) }
  expect belly.percent() == 100
}

test "a day burns just its tide's hunger, and an empty belly stays at 0" {
  var belly = Belly()
  for _ in 0..ticks_per_day { belly.burn_for_a_tick(:calm, :coral_head) }
  expect belly.percent() == 15
  for _ in 0..ticks_per_day { belly.burn_for_a_tick(:calm, :coral_head) }
  expect belly.is_empty()
}

test "what doesn't fit in the belly goes into the reserve, up to 20" {
  (before, after) = each(
    (fed(90), fed(100)),
    (fed(95), fed(100, reserve: 5)),
    (fed(100, reserve: 15), fed(100, reserve: 20)),
    (fed(50, reserve: 5), fed(60, reserve: 5)),
  )
  var belly = copy before
  belly.fill(:slime)
  expect belly == after
}

test "the reserve keeps fractions, and is shown rounded up" {
  var belly = Belly { crumbs: 995 * crumbs_per_percent / 10 }
  belly.fill(:parasite)
  expect belly == Belly { crumbs: full, reserve: 15 * crumbs_per_percent / 10 }
  expect belly.reserve_percent() == 2
}

// This tick burns 95 crumbs.
test "the reserve moves just as the belly runs out, and pays for the rest of that tick" {
  (crumbs, reserve, after) = each(
    (96, 1000, Belly { crumbs: 1, reserve: 1000 }),
    (95, 1000, Belly { crumbs: 1000 }),
    (90, 1000, Belly { crumbs: 995 }),
    (90, 6, Belly { crumbs: 1 }),
    (90, 5, Belly { crumbs: 0 }),
    (90, 4, Belly { crumbs: 0 }),
  )
  var belly = Belly { crumbs, reserve }
  belly.burn_for_a_tick(:swell, :coral_head)
  expect belly == after
}

test "the reserve can fill again once it has been used" {
  var belly = Belly { crumbs: 95, reserve: full_reserve }
  belly.burn_for_a_tick(:swell, :coral_head)
  for _ in 0..9 { belly.fill(:slime) }
  expect belly == fed(100, reserve: 10)
}
