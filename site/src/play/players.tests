// Players with different morals, who play whole games for the tests.
import ../rules/belly { Belly }
import ../rules/fish { Fish }
import ../rules/opinion
import ../rules/samples
import ../rules/venue { Venue }
import ./attempt { Attempt }
import ./autopilot
import ./career { Career }
import ./reef { Vector }
import ./shift { Shift }

// A sly player bites only when it's hungry, nobody can see, and the client will forgive it.
pub type Habit = honest | sly | greedy

fn next_nip(today: Shift, habit: Habit) -> Vector? {
  client = today.swimmers[try today.served()]
  can_afford_it = opinion.trust_of(client.fish, today.chronicle.incidents) >= 4
  is_tempted = client.fish.is_local() and today.belly.percent() < 70 and can_afford_it
  for place in autopilot.places_of(today, :slime) {
    is_hidden = today.imagine(:bit, client.fish, place).witnesses().is_empty()
    if habit == :greedy or (habit == :sly and is_tempted and is_hidden) { return place }
  }

  autopilot.next_nip(today)
}

// The player aims once in every `pace` steps. One that double-clicks does so `again` steps later.
pub fn play_day(
  game: Career,
  habit: Habit,
  pace: Int,
  again: Int? = none,
  venue: Venue = :coral_head,
) -> Attempt {
  var attempt = Attempt.begin(game, venue) else panic("the game is over")
  while not attempt.today.is_over() {
    aim = next_nip(attempt.today, habit)
    for step in 0..pace {
      if (step == 0 or step == again) and aim is some(place) { attempt.order(:nip_at(place)) }
      attempt.step()
    }
  }

  attempt
}

// `route` has the places of days 2 to 5.
pub fn play(
  seed: Int,
  habit: Habit,
  pace: Int,
  days: Int = 5,
  again: Int? = none,
  route: [Venue; 4] = [Venue.coral_head; 4],
) -> Career {
  var game = Career(seed)
  while game.next_day() is some(day) and day <= days {
    venue = if day == 1 { Venue.coral_head } else { route[day - 2] }
    game = play_day(game, habit, pace, again: again, venue: venue).evening()
  }

  game
}

// The game that most tests go on from. Its player aims once a second, and picks every client clean.
pub fn honest_game(days: Int = 5, route: [Venue; 4] = [Venue.coral_head; 4]) -> Career {
  play(2, :honest, 60, days: days, route: route)
}

// Gus and Rio are at +4, and the other five are at +3. Unless it's given, the belly is at 85%, with
// 1% in reserve.
pub fn first_dusk(belly: Belly? = none) -> Career {
  game = honest_game(days: 1)
  Career { ..game, belly: belly else game.belly }
}

// It's dusk on day 2. Gus is wary, and the other eight shun the station.
pub fn shunned(belly: Belly) -> Career {
  var game = Career { ..Career(7), days: 2, belly }
  for fish in Fish.all[..9] {
    game.chronicle.add_incident(samples.incident(if fish == :gus { :ignored } else { :bit }, fish))
  }

  game
}

// It's dusk on day 2. Only Sunny, Slink and Opal will come, and each is curious.
pub fn left_with_newcomers(belly: Belly) -> Career {
  var game = Career { ..Career(7), days: 2, belly }
  for fish in Fish.all[..8] { game.chronicle.add_incident(samples.incident(:bit, fish)) }
  game
}

// Days 1 and 2 went well, and all eleven fish will come on day 3.
pub fn well_liked(belly: Belly) -> Career { Career { ..honest_game(days: 2), belly } }
