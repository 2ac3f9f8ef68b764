// What the player is told about a place before choosing it.
import ../rules/belly { Food }
import ../rules/fish { Fish }
import ../rules/line
import ../rules/opinion { opinion_of }
import ../rules/tide { Day, Tide }
import ../rules/venue { Venue }
import ./career { Career }
import ./swimmer { approach_ticks }

// `food` is how much of a full belly of 100 the clients' parasites would fill, and `burn` is how
// much the day takes.
pub data Card { key venue: Venue, clients: List<Fish>, food: Int, burn: Int, would_starve: Bool }

pub fn Card.of(morning: Career, day: Day, venue: Venue) -> Card {
  claim result.venue == venue
  claim result.clients == line.clients(day, venue, morning.chronicle.incidents)

  // It warns just when the belly, the reserve and the most that each client would give aren't
  // enough, or when the belly and the reserve would be gone 29 ticks into the day.
  spec best = morning.belly.percent()
    + morning.belly.reserve_percent()
    + result.food
    + result.clients.sum(fish => if fish.is_local() { 20 } else { 10 })
    - 2 * result.clients.size
  claim result.would_starve == (best <= result.burn or morning.belly.total() <= 29 * result.burn)

  (past, tide) = (morning.chronicle.incidents, Tide.on(day))
  clients = line.clients(day, venue, past)
  parasites = clients.sum(fish => Int(venue.parasites(opinion_of(fish, past), tide)))
  bites = clients.sum(fish => fish.most_bites())
  (food, burn) = (parasites * Food.parasite.worth, venue.hunger(tide))

  // A client leaves at its last parasite or its last bite, so the best play leaves it one parasite.
  meals = (parasites - clients.size) * Food.parasite.worth + bites * Food.slime.worth
  is_too_little = morning.belly.percent() + morning.belly.reserve_percent() + meals <= burn

  // A day's burn in percent is a tick's in crumbs.
  is_too_late = morning.belly.total() <= approach_ticks * burn
  Card { venue, clients, food, burn, would_starve: is_too_little or is_too_late }
}

// There's no choice for day 1, or once the game is over.
pub fn cards_for(morning: Career) -> List<Card> {
  day = morning.next_day() else return []
  if day == 1 { [] } else { Venue.all.map(venue => Card.of(morning, day, venue)) }
}

pub fn all_warn(cards: [Card]) -> Bool {
  not cards.is_empty() and cards.all(card => card.would_starve)
}
