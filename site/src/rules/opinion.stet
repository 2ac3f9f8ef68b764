// What a fish thinks of the cleaner, and whether it comes back. There's no gossip on this reef.
import ./fish { Fish }
import ./incident { Incident, had_clear_view }

// A fish that thinks well of the cleaner saves its parasites for it. If it's a visitor, it also
// waits longer.
pub table Opinion | label: Str  | parasites: Int | patience_seconds: Int {
  shunning        | "Shuns you" | 0              | 0
  wary            | "Wary"      | 4              | 7
  curious         | "Curious"   | 5              | 9
  trusting        | "Trusting"  | 6              | 10
  devoted         | "Devoted"   | 7              | 12
}

pub const shunning_trust = -5
pub const trusting_trust = 5
pub const devoted_trust = 12

pub fn Opinion.of(trust: Int) -> Opinion {
  if trust <= shunning_trust { return :shunning }
  if trust < 0 { return :wary }
  if trust < trusting_trust { return :curious }
  if trust < devoted_trust { :trusting } else { :devoted }
}

pub fn trust_of(fish: Fish, incidents: [Incident]) -> Int {
  incidents.sum(incident => Int(incident.impression_on(fish)))
}

pub fn opinion_of(fish: Fish, incidents: [Incident]) -> Opinion {
  Opinion.of(trust_of(fish, incidents))
}

pub fn will_return(fish: Fish, incidents: [Incident]) -> Bool {
  claim result == (trust_of(fish, incidents) > -5)

  // A fish never stays away unless it has felt or seen something worse than a cleaning.
  claim result or any incident in incidents {
    incident.deed != :cleaned and (incident.client == fish or had_clear_view(incident, fish))
  }

  opinion_of(fish, incidents) != :shunning
}

// However two histories differ, a fish that felt and saw the same in both decides the same.
pub proof fn only_memories_count(fish: Fish, one: [Incident], other: [Incident]) {
  require one.filter(it => it.is_known_to(fish)) == other.filter(it => it.is_known_to(fish))
  claim trust_of(fish, one) == trust_of(fish, other)
  claim will_return(fish, one) == will_return(fish, other)
}
