import ../rules/samples { fed }
import ./attempt { Attempt }
import ./autopilot
import ./players

fn figures(morning: Career) -> Text {
  cards_for(morning).map(card => "{card.clients.size} {card.food} {card.burn}").join(", ")
}

fn warnings(morning: Career) -> List<Bool> { cards_for(morning).map(card => card.would_starve) }

test "after a perfect first day, each card has its own figures and none warns" {
  morning = players.first_dusk()
  expect figures(morning) == "9 90 95, 5 50 57, 9 126 133"
  expect warnings(morning) == [false, false, false]
}

test "a card warns when all that could be eaten comes to no more than it burns" {
  expect figures(players.shunned(fed(22))) == "3 28 125, 2 18 75, 3 40 175"
  expect warnings(players.shunned(fed(22))) == [true, false, true]
  expect warnings(players.shunned(fed(21))) == [true, true, true]
}

test "a card counts the reserve with the belly" {
  expect warnings(players.shunned(fed(5, reserve: 17))) == [true, false, true]
  expect warnings(players.shunned(fed(5, reserve: 16))) == [true, true, true]
}

test "a place where only the reserve gets the cleaner to dusk doesn't warn" {
  morning = players.shunned(fed(17, reserve: 20))
  expect not players.play_day(morning, :greedy, 30, venue: :grotto).evening().has_starved()
  expect warnings(morning) == [true, false, true]
}

test "a card doesn't count both a client's last parasite and its last bite" {
  expect figures(players.left_with_newcomers(fed(39, reserve: 20))) == "3 30 125, 1 10 75, 3 42 175"
  expect warnings(players.left_with_newcomers(fed(each(39, 41), reserve: 20)))
    == [true, false, true]
  expect warnings(players.left_with_newcomers(fed(42, reserve: 20))) == [false, false, true]
}

// Nips the next of these mouthfuls whenever it can be had, until the day is over.
fn eat_in_turn(morning: Career, venue: Venue, meal: [Food]) -> Career {
  var attempt = Attempt.begin(morning, venue) else panic("the game is over"), eaten = 0
  while not attempt.today.is_over() {
    if meal.get(eaten) is some(food) and autopilot.places_of(attempt.today, food) is [place, ..] {
      attempt.order(:nip_at(place))
    }

    for _ in 0..45 {
      attempt.step()
      eaten += attempt.today.cues.count(cue => cue.age == 0 and cue.event is :ate(_))
    }
  }

  attempt.evening()
}

test "four of Slink's parasites and two bites see the cleaner through the Grotto" {
  meal = List.filled(4, Food.parasite) + [:slime, :slime]
  expect eat_in_turn(players.left_with_newcomers(fed(39, reserve: 20)), :grotto, meal).belly
      .percent()
    == 87 - 75
}

test "a card warns if the belly and the reserve would be gone before the first nip" {
  (belly, expected) = each(
    (fed(1), [false, false, true]),
    (fed(2), [false, false, false]),
    (fed(1, reserve: 1), [false, false, false]),
    (samples.with_crumbs(1500), [true, true, true]),
  )
  expect cards_for(players.well_liked(belly))[0].clients.size == 11
  expect warnings(players.well_liked(belly)) == expected
}

test "there are no cards for day 1, or after day 5" {
  expect cards_for(Career(2)).is_empty() and cards_for(Career { ..Career(2), days: 5 }).is_empty()
}

test "a day has just the clients and parasites that its card counted, and burns what it said" (
  seed: u8,
  days: u8,
  venue: Venue,
) {
  morning = players.play(seed, :sly, 45, days: 1 + Int(days) % 4)
  card = cards_for(morning)[Int(venue)]
  played = players.play_day(morning, :honest, 20, venue: venue).today
  visits = played.chronicle.visits[morning.chronicle.visits.size..]
  expect visits.all(visit => card.clients.has(visit.fish))
  if not played.belly.is_empty() {
    expect visits.size == card.clients.size and 2 * visits.sum(it => Int(it.brought)) == card.food
  }

  // Left alone, a full belly is empty as soon as 100 of the card's burn has gone.
  var idle = Career { ..morning, belly: fed(100) }.open(played.day, venue)
  while not idle.is_over() { idle.step() }
  expect idle.belly.percent() == max(100 - card.burn, 0)
  expect idle.ticks == min((4500 * 100).ceil_div(card.burn), 4500)
}

test "no player survives a place whose card warns" (
  belly: u8,
  reserve: u8,
  habit: players.Habit,
  venue: Venue,
) {
  morning = players.shunned(fed(1 + Int(belly) % 50, reserve: Int(reserve) % 21))
  if not cards_for(morning)[Int(venue)].would_starve { return }
  expect players.play_day(morning, habit, 30, venue: venue).evening().has_starved()
}

test "a card counts just as much of a client as the best play can eat" (
  fish: Fish,
  is_wary: Bool,
  venue: Venue,
) {
  set_time_limit(2m)
  day = each(2, 3, 4, 5)
  var morning = Career { ..Career(7), days: day - 1, belly: fed(100) }
  for other in Fish.all {
    if other != fish {
      morning.chronicle.add_incident(samples.incident(:bit, other))
    }
  }

  if is_wary {
    morning.chronicle.add_incident(samples.incident(:ignored, fish))
  }

  // The player takes some parasites, then some bites, and then any parasites that are left.
  var most = 0
  for first in 0..=7 {
    for bites in 0..=2 {
      meal = List.filled(first, Food.parasite) + List.filled(bites, Food.slime)
      evening = eat_in_turn(morning, venue, meal + List.filled(7, Food.parasite))
      most = max(most, evening.food_eaten())
    }
  }

  for percent in 2..=120 {
    card = Card.of(Career { ..morning, belly: samples.fed_in_all(percent) }, day, venue)
    expect card.would_starve == (percent + most <= card.burn)
  }
}

fn starves_before_any_food(morning: Career, day: Day, venue: Venue) -> Bool {
  var today = morning.open(day, venue)
  while not today.is_over() and autopilot.places_of(today, :parasite).is_empty() { today.step() }
  today.belly.is_empty()
}

test "where there's plenty, a card warns just when the cleaner starves before it can nip" (
  seed: u8,
  venue: Venue,
) {
  day = each(2, 3, 4, 5)
  burn = venue.hunger(Tide.on(day))
  for ticks in 1..=60 {
    for crumbs in [ticks * burn, ticks * burn + 1] {
      for reserve in [0, crumbs / 2, crumbs - 1] {
        belly = samples.with_crumbs(crumbs - reserve, reserve: reserve)
        morning = Career { ..Career(seed), days: day - 1, belly }
        expect Card.of(morning, day, venue).would_starve
          == starves_before_any_food(morning, day, venue)
      }
    }
  }
}
