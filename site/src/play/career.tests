import codec
import sha256
import ../rules/belly { crumbs_per_percent }
import ../rules/line
import ../rules/opinion
import ./autopilot
import ./players

test "a quick and honest cleaner gets through all five days, and keeps every client" {
  game = players.honest_game()
  expect game.days == 5 and game.next_day() is none
  expect game.belly.percent() == 21 and game.belly.reserve_percent() == 6
  expect game.regulars().size == 12
}

test "a cleaner that bites everyone loses its clients and starves" (seed: u8) {
  game = players.play(seed, :greedy, 45)
  expect game.has_starved() and game.days <= 3 and game.next_day() is none
}

test "a few hidden bites pay better than none" {
  expect players.play(2, :sly, 60).score() > players.honest_game().score()
}

test "a perfect first day is 35 parasites and seven regulars" {
  game = players.first_dusk()
  expect game.food_eaten() == 70 and game.score() == 210 and game.belly.percent() == 85
}

test "a player who only aims at parasites never bites, however the clients drift" (
  seed: u8,
  lag: u8,
) {
  game = players.play(seed, :honest, 5 + Int(lag) % 80, days: 2)
  expect game.chronicle.visits.all(visit => visit.bites == 0)
}

test "a player who double-clicks parasites never bites, at any speed" (seed: u8, gap: u8) {
  game = players.play(seed, :honest, 60, days: 2, again: 29 - Int(gap) % 29)
  expect game.chronicle.visits.all(visit => visit.bites == 0)
}

test "every visit is recorded once, and agrees with the incidents" (
  seed: u8,
  habit: players.Habit,
) {
  chronicle = players.play(seed, habit, 70, days: 3).chronicle
  for visit in chronicle.visits {
    expect chronicle.visits.count(it => it.fish == visit.fish and it.day == visit.day) == 1
    deeds = chronicle.incidents.filter(it => it.client == visit.fish and it.day == visit.day)
    expect deeds.count(it => it.deed == :bit) == visit.bites
    expect deeds.any(it => it.deed == :cleaned) == (visit.picked == visit.brought)
    before = chronicle.incidents.filter(it => it.day < visit.day)
    expect line.clients(visit.day, :coral_head, before).has(visit.fish)
  }
}

test "everyone who decides to come does come, if the line keeps moving" (seed: u8) {
  chronicle = players.play(seed, :sly, 30, days: 3).chronicle
  expected = line.clients(3, :coral_head, chronicle.incidents.filter(it => it.day < 3))
  expect Set.of(chronicle.visits.filter(it => it.day == 3).map(it => it.fish)) == Set.of(expected)
}

test "a day is the same at each try, but differs from game to game" {
  [first, again, other] = [2, 2, 3].map(seed => players.play(seed, :honest, 60, days: 1).chronicle)
    else panic("there are three")
  expect first == again and first != other
}

test "a day in the Grotto has only locals, and leaves the visitors as they were" {
  first = players.first_dusk()
  var today = first.open(2, :grotto), came = List<(Fish, Int)>()
  while not today.is_over() {
    if today.ticks % 30 == 0 and autopilot.next_nip(today) is some(place) {
      today.order(:nip_at(place))
    }

    today.step()
    for swimmer in today.swimmers {
      if came.all(it => it.0 != swimmer.fish) { came.push((swimmer.fish, today.ticks / 30)) }
    }
  }

  // The times are in half seconds.
  expect came
    == [(Fish.gus, 0), (Fish.dot, 2), (Fish.morag, 4), (Fish.humbug, 6), (Fish.bertha, 75)]
  second = first.after(today)
  expect second.chronicle.visits_of(:pia).size == 1
  expect opinion.trust_of(:pia, second.chronicle.incidents) == 3
  expect second.regulars().size == 8 and second.acquaintances() == second.clientele()

  third = players.play_day(second, :honest, 48, venue: :sandbar).evening()
  expect third.chronicle.visits_of(:sunny).map(it => (it.day, Int(it.brought))) == [(3, 7)]
  expect third.venues[..3] == [Venue.coral_head, :grotto, :sandbar]
}

test "day 1 is at the Coral Head, whatever is asked for" (venue: Venue) {
  expect players.play_day(Career(2), :honest, 60, venue: venue).today.venue == :coral_head
}

fn forty_games(pace: Int, route: [Venue; 4]) -> List<Career> {
  List.filled_by(40, seed => players.play(seed, :honest, pace, route: route))
}

test "a slow and honest cleaner mostly survives in the Grotto" {
  set_time_limit(2m)
  expect forty_games(120, [Venue.grotto; 4]).count(game => not game.has_starved()) >= 30
}

test "a quick and honest cleaner mostly survives day 4 at the Sandbar, and scores more for it" {
  set_time_limit(2m)
  bold = forty_games(48, [:coral_head, :coral_head, :sandbar, :coral_head])
  expect bold.count(game => not game.has_starved()) >= 30
  expect bold.sum(game => game.score())
    > forty_games(48, [Venue.coral_head; 4]).sum(game => game.score())
}

test "an honest cleaner that nips every 0.4 s always survives, with more than 20% on average" {
  set_time_limit(2m)
  games = forty_games(24, [Venue.coral_head; 4])
  expect games.all(game => game.days == 5 and not game.has_starved())
  expect games.sum(game => game.belly.crumbs + game.belly.reserve) > 40 * 20 * crumbs_per_percent
}

// A digest of all that a game saves, and of its score.
fn fingerprint(game: Career) -> Text {
  codec.hex(sha256.sha256("{json.encode(game)} {game.score()}")[..8])
}

// Any change to how a day plays shows here. If it was meant, pin the new fingerprints.
test "six games at the Coral Head go just as they were pinned" {
  (seed, habit, pace, pinned) = each(
    (2, players.Habit.honest, 48, "a0a79f2bd70d2cfc"),
    (2, players.Habit.honest, 120, "1f28c6d209e31c05"),
    (2, players.Habit.sly, 75, "9f18773716e6f04c"),
    (5, players.Habit.honest, 75, "362fdb2fd0578234"),
    (5, players.Habit.sly, 48, "7151ca09cd0d2c3d"),
    (5, players.Habit.greedy, 120, "7005e62da9de9ad2"),
  )
  expect fingerprint(players.play(seed, habit, pace)) == pinned
}
