import ../rules/samples
import ./players

fn figures(morning: Career) -> Text {
  cards_for(morning).map(card => "{card.clients.size} {card.food} {card.burn}").join(", ")
}

fn warnings(morning: Career) -> List<Bool> { cards_for(morning).map(card => card.would_starve) }

test "after a perfect first day, each card has its own figures and none warns" {
  morning = players.play(2, :honest, 60, days: 1)
  expect figures(morning) == "9 90 95, 5 50 57, 9 126 133"
  expect warnings(morning) == [false, false, false]
}

test "a card warns when all that could be eaten comes to no more than it burns" {
  expect figures(players.shunned(18)) == "3 28 125, 2 18 75, 3 40 175"
  expect warnings(players.shunned(18)) == [true, false, true]
  expect warnings(players.shunned(17)) == [true, true, true]
}

test "a card counts the reserve with the belly" {
  morning = players.shunned(1)
  expect warnings(Career { ..morning, belly: samples.fed(5, reserve: 13) }) == [true, false, true]
  expect warnings(Career { ..morning, belly: samples.fed(5, reserve: 12) }) == [true, true, true]
}

test "a place where only the reserve gets the cleaner to dusk doesn't warn" {
  morning = Career { ..players.shunned(1), belly: samples.fed(17, reserve: 20) }
  expect not players.play_day(morning, :greedy, 30, venue: :grotto).evening().has_starved()
  expect warnings(morning) == [true, false, true]
}

test "there are no cards for day 1, or after day 5" {
  expect cards_for(Career(2)).is_empty() and cards_for(Career { ..Career(2), days: 5 }).is_empty()
}

test "a day has just the clients and parasites that its card counted, and burns what it said" (
  seed: u8,
  days: u8,
  venue: Venue,
) {
  morning = players.play(seed, :sly, 45, days: 1 + Int(days) % 4)
  card = cards_for(morning)[Int(venue)]
  played = players.play_day(morning, :honest, 20, venue: venue).today
  visits = played.chronicle.visits[morning.chronicle.visits.size..]
  expect visits.all(visit => card.clients.has(visit.fish))
  if not played.belly.is_empty() {
    expect visits.size == card.clients.size and 2 * visits.sum(it => Int(it.brought)) == card.food
  }

  // Left alone, a full belly is empty as soon as 100 of the card's burn has gone.
  var idle = Career { ..morning, belly: players.belly_at(100) }.open(played.day, venue)
  while not idle.is_over() { idle.step() }
  expect idle.belly.percent() == max(100 - card.burn, 0)
  expect idle.ticks == min((4500 * 100).ceil_div(card.burn), 4500)
}

test "no player survives a place whose card warns" (
  belly: u8,
  reserve: u8,
  habit: players.Habit,
  venue: Venue,
) {
  fed = samples.fed(1 + Int(belly) % 50, reserve: Int(reserve) % 21)
  morning = Career { ..players.shunned(1), belly: fed }
  if not cards_for(morning)[Int(venue)].would_starve { return }
  expect players.play_day(morning, habit, 30, venue: venue).evening().has_starved()
}
