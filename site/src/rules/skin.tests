test "a parasite feeds the cleaner only once" {
  var skin = Skin([0, 1], [2]), belly = Belly()
  expect skin.feed(1, edit belly) == :parasite
  expect skin.feed(1, edit belly) is none
  expect belly.percent() == 72 and skin.parasites_left() == 1
}

test "slime is worth five parasites, and leaves the client no cleaner" {
  var skin = Skin([0, 1], [2]), belly = Belly()
  expect skin.feed(2, edit belly) == :slime
  expect belly.percent() == 80 and skin.parasites_left() == 2
}
