import ../rules/belly { Belly }

// The parasite is just behind the slime, in the same row.
fn at_the_station() -> Swimmer {
  Swimmer {
    fish: :zip,
    errand: :served,
    pose: Pose { center: reef.station },
    heading: 1.0,
    skin: Skin([4], [6]),
  }
}

fn food_at(client: Swimmer, place: Vector) -> Food? {
  client.skin.morsels[try client.morsel_at(place)].food
}

test "a nip takes a parasite from 27 units away, but slime only from 21" {
  client = at_the_station()
  [parasite, slime] = client.skin.morsels.map(it => client.place_of(it)) else panic("it has two")
  expect food_at(client, parasite - at(26.9, 0.0)) == :parasite
  expect food_at(client, parasite - at(27.1, 0.0)) is none
  expect food_at(client, slime + at(20.9, 0.0)) == :slime
  expect food_at(client, slime + at(21.1, 0.0)) is none
}

test "a nip that's nearer the slime still takes a parasite that's in reach, until that has gone" {
  var client = at_the_station(), belly = Belly()
  place = client.place_of(client.skin.morsels[0]).mix(client.place_of(client.skin.morsels[1]), 0.6)
  expect food_at(client, place) == :parasite
  _ = client.skin.feed(0, edit belly)
  expect food_at(client, place) == :slime
}

test "nothing can be nipped from a fish that's still on its way to the station, or has left it" {
  near = at_the_station()
  arriving = Swimmer { ..near, pose: Pose { ..near.pose, scale: 0.9 } }
  for client in [
    arriving,
    Swimmer { ..near, errand: :leaving },
    Swimmer { ..near, errand: :waiting(0) },
  ] {
    expect client.skin.morsels.all(morsel => client.morsel_at(client.place_of(morsel)) is none)
  }
}

test "the day's first client can be nipped after 29 ticks, as README.md says" {
  expect approach_ticks == 29
}

test "of two parasites in reach, a nip takes the nearer" {
  client = Swimmer { ..at_the_station(), skin: Skin([4, 6], []) }
  [rear, front] = client.skin.morsels.map(it => client.place_of(it)) else panic("it has two")
  expect client.morsel_at(rear.mix(front, 0.45)) == 0
  expect client.morsel_at(rear.mix(front, 0.55)) == 1
}

test "the better a visitor thinks of the cleaner, the more it brings and the longer it waits" {
  var rng = random.new(1)
  (opinion, parasites, seconds) = each(
    (Opinion.wary, 4, 7),
    (Opinion.curious, 5, 9),
    (Opinion.trusting, 6, 10),
    (Opinion.devoted, 7, 12),
  )
  var visitor = Swimmer.client(:pia, opinion, :calm, :coral_head, 0, edit rng)
  expect visitor.skin.brought(:parasite) == parasites
  for _ in 0..seconds * 60 {
    expect not visitor.has_lost_patience()
    visitor.swim(:calm, 0.0)
  }

  expect visitor.has_lost_patience()
}

test "a passer-by crosses the whole picture, and can see for about 13 seconds" (
  fish: Fish,
  tide: Tide,
) {
  var passer = Swimmer.passer_by(fish), looking = 0
  for tick in 0..20 * 60 {
    passer.swim(tide, F64(tick) / 60.0)
    if reef.is_in_view(passer.eye()) and not passer.has_gone() { looking += 1 }
  }

  expect 12 * 60 < looking < 13 * 60 and passer.has_gone()
}
