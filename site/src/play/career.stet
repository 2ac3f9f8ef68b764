// A whole game, as it stands between two days. This is what's saved.
import json { Json }
import ../rules/belly { Belly, Food }
import ../rules/chronicle { Chronicle }
import ../rules/fish { Fish }
import ../rules/opinion { will_return }
import ../rules/tide { Day, last_day }
import ../rules/venue { Venue }
import ./shift { Shift }

pub const points_per_regular = 20

pub type DayCount = Int where 0 <= it <= last_day

pub data Career is Json {
  seed: Int,
  days: DayCount,
  belly: Belly,
  chronicle: Chronicle,
  // Where each of those days was spent. Games that were saved without this were at the Coral Head.
  venues: [Venue; last_day] = [Venue.coral_head; last_day],
}

pub fn Career.new(seed: Int) -> Career {
  claim result.belly.reserve == 0

  Career { seed, days: 0, belly: Belly(), chronicle: Chronicle() }
}

pub fn Career.has_starved(self) -> Bool { @belly.is_empty() }

pub fn Career.next_day(self) -> Day? {
  if @has_starved() { none } else { Day.of(@days + 1) }
}

pub fn Career.latest_venue(self) -> Venue { @venues[..@days].last() else :coral_head }

// A day begins with the whole chronicle, and hands the whole of it back.
pub fn Career.open(self, day: Day, venue: Venue) -> Shift {
  claim result.chronicle == @chronicle

  Shift(day, venue, @chronicle, @belly, @seed)
}

pub fn Career.after(self, today: Shift) -> Career {
  claim result.chronicle == today.chronicle

  var evening = Career { ..self, days: today.day, belly: today.belly, chronicle: today.chronicle }
  evening.venues[today.day - 1] = today.venue
  evening
}

// The fish that have come across the station so far. A visitor doesn't while it's in the Grotto.
pub fn Career.acquaintances(self) -> List<Fish> {
  Fish.all.filter(fish => {
    fish.first_day <= @days and @venues[fish.first_day - 1..@days].any(venue => venue.admits(fish))
  })
}

// The fish that have had a visit.
pub fn Career.clientele(self) -> List<Fish> {
  claim every fish: Fish {
    result.has(fish) == @chronicle.visits.any(visit => visit.fish == fish)
  }

  Fish.all.filter(fish => not @chronicle.visits_of(fish).is_empty())
}

// Those of them that would come again.
pub fn Career.regulars(self) -> List<Fish> {
  claim every fish: Fish {
    result.has(fish) == (@clientele().has(fish) and will_return(fish, @chronicle.incidents))
  }

  @clientele().filter(fish => will_return(fish, @chronicle.incidents))
}

// More than half of the fish that have come across the station shun it.
pub fn Career.is_shunned(self) -> Bool {
  known = @acquaintances()
  known.count(fish => will_return(fish, @chronicle.incidents)) * 2 < known.size
}

pub fn Career.food_eaten(self) -> Int {
  @chronicle.visits.sum(
    visit => visit.picked * Food.parasite.worth + visit.bites * Food.slime.worth
  )
}

pub fn Career.score(self) -> Int { @food_eaten() + points_per_regular * @regulars().size }
