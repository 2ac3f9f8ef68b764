// The record of all that has happened at the station. Opinions and histories are never stored, but
// are worked out from this, so they can't drift from it.
import json { Json }
import ./fish { Fish }
import ./incident { Deed, Incident, had_clear_view }
import ./opinion { trust_of }
import ./venue { Venue }

pub table Ending | label: Str {
  spotless       | "Left spotless"
  bolted         | "Bolted"
  sent_off       | "Sent off early"
  gave_up        | "Gave up waiting"
  put_off        | "Left in disgust"
  closed         | "Station closed"
}

pub Ending is Json

// Three of the endings are deeds of the cleaner's.
pub spec fn Ending.shows(self, deed: Deed) -> Bool {
  (self, deed) is (:spotless, :cleaned) | (:sent_off, :rushed) | (:gave_up, :ignored)
}

pub data Visit is Json {
  fish: Fish,
  day: Int,
  // What was saved without this happened at the Coral Head.
  venue: Venue = :coral_head,
  brought: Size,
  picked: Size,
  bites: Size,
  ending: Ending,
}

pub spec fn Visit.times_done(self, deed: Deed) -> Int {
  if deed == :bit { @bites } else { Int(@ending.shows(deed)) }
}

pub spec fn bites_to_bolt(fish: Fish) -> Int {
  if fish.is_local() { 2 } else { 1 }
}

// A visit never contradicts itself. It ends spotless just when every parasite was picked, and
// bolted just when there were enough bites. Otherwise a local stays until the station closes.
pub spec fn Visit.is_sound(self) -> Bool {
  @picked <= @brought
    and @bites <= bites_to_bolt(@fish)
    and (@ending == :spotless) == (@picked == @brought)
    and (@ending == :bolted) == (@bites == bites_to_bolt(@fish))
    and if @fish.is_local() { @ending is :spotless | :bolted | :closed }
}

// An incident as one fish knows it. `moment` is its position in the chronicle.
pub data Memory { moment: Size, impression: Int, trust_after: Int }

pub type Chronicle {
  pub readonly incidents: List<Incident> = [],
  pub readonly visits: List<Visit> = [],
}
  // Nothing that has been recorded is ever changed, reordered or forgotten.
  claim every method { continues(old self, self) }

pub Chronicle is Json

pub spec fn continues(earlier: Chronicle, later: Chronicle) -> Bool {
  earlier.visits.size <= later.visits.size
    and earlier.incidents.size <= later.incidents.size
    and (every i, visit in earlier.visits { later.visits[i] == visit })
    and (every i, incident in earlier.incidents { later.incidents[i] == incident })
}

pub spec fn adds_sound_visits(
  earlier: Chronicle,
  later: Chronicle,
  day: Int,
  venue: Venue,
) -> Bool {
  every i, visit in later.visits {
    i < earlier.visits.size or (visit.day == day and visit.venue == venue and visit.is_sound())
  }
}

pub fn Chronicle.new() -> Chronicle { Chronicle {} }

pub fn Chronicle.add_incident(edit self, take incident: Incident) {
  claim @incidents == old @incidents + [incident] and @visits == old @visits

  @incidents.push(incident)
}

pub fn Chronicle.add_visit(edit self, visit: Visit) {
  claim @visits_of(visit.fish) == old @visits_of(visit.fish) + [visit]
  claim every other: Fish {
    other == visit.fish or @visits_of(other) == (old self).visits_of(other)
  }

  claim @incidents == old @incidents

  @visits.push(visit)
}

pub fn Chronicle.visits_of(self, fish: Fish) -> List<Visit> {
  @visits.filter(visit => visit.fish == fish)
}

pub fn Chronicle.memories_of(self, fish: Fish) -> List<Memory> {
  // A fish remembers each deed that it felt or saw, once and in order, and no other.
  claim every moment, incident in @incidents {
    result.any(memory => memory.moment == moment)
      == (incident.client == fish or had_clear_view(incident, fish))
  }

  claim every i in 1..result.size { result[i - 1].moment < result[i].moment }

  // Each memory has that deed's impression, and the trust that the map shows for that moment.
  claim every memory in result {
    memory.moment < @incidents.size
      and memory.impression == @incidents[memory.moment].impression_on(fish)
      and memory.trust_after == trust_of(fish, @incidents[..=memory.moment])
  }

  // They add up to the trust by which the fish decides, and the last of them ends on it.
  claim result.sum(memory => memory.impression) == trust_of(fish, @incidents)
  claim (result.last()?.trust_after else 0) == trust_of(fish, @incidents)

  var memories = List<Memory>(), trust = 0
  for moment, incident in @incidents {
    if not incident.is_known_to(fish) { continue }
    impression = incident.impression_on(fish)
    trust += impression
    memories.push(Memory { moment, impression, trust_after: trust })
  }

  memories
}
