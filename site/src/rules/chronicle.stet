// The record of all that has happened at the station. Opinions and histories are never stored, but
// are worked out from this, so they can't drift from it.
import json { Json }
import ./fish { Fish }
import ./incident { Incident }

pub table Ending | label: Str {
  spotless       | "Left spotless"
  bolted         | "Bolted"
  sent_off       | "Sent off early"
  gave_up        | "Gave up waiting"
  put_off        | "Left in disgust"
  closed         | "Station closed"
}

pub Ending is Json

pub data Visit is Json {
  fish: Fish,
  day: Int,
  brought: Size,
  picked: Size,
  bites: Size,
  ending: Ending,
}

// An incident as one fish knows it. `moment` is its position in the chronicle.
pub data Memory { moment: Size, impression: Int, trust_after: Int }

pub type Chronicle {
  pub readonly incidents: List<Incident> = [],
  pub readonly visits: List<Visit> = [],
}
  // Nothing that has been recorded is ever changed, reordered or forgotten.
  claim every method { continues(old self, self) }

pub Chronicle is Json

pub spec fn continues(earlier: Chronicle, later: Chronicle) -> Bool {
  earlier.visits.size <= later.visits.size
    and earlier.incidents.size <= later.incidents.size
    and (every i, visit in earlier.visits { later.visits[i] == visit })
    and (every i, incident in earlier.incidents { later.incidents[i] == incident })
}

pub fn Chronicle.new() -> Chronicle { Chronicle {} }

pub fn Chronicle.add_incident(edit self, take incident: Incident) {
  claim @incidents == old @incidents + [incident] and @visits == old @visits

  @incidents.push(incident)
}

pub fn Chronicle.add_visit(edit self, visit: Visit) {
  claim @visits_of(visit.fish) == old @visits_of(visit.fish) + [visit]
  claim every other: Fish {
    other == visit.fish or @visits_of(other) == (old self).visits_of(other)
  }

  claim @incidents == old @incidents

  @visits.push(visit)
}

pub fn Chronicle.visits_of(self, fish: Fish) -> List<Visit> {
  @visits.filter(visit => visit.fish == fish)
}

pub fn Chronicle.memories_of(self, fish: Fish) -> List<Memory> {
  var memories = List<Memory>(), trust = 0
  for moment, incident in @incidents {
    if not incident.is_known_to(fish) { continue }
    impression = incident.impression_on(fish)
    trust += impression
    memories.push(Memory { moment, impression, trust_after: trust })
  }

  memories
}
