// Who comes to the station on a given day.
import ./fish { Fish }
import ./incident { Incident }
import ./opinion { trust_of, will_return }
import ./venue { Venue }

// The day's clients, with the keenest first.
pub fn clients(day: Int, venue: Venue, incidents: [Incident]) -> List<Fish> {
  claim every fish: Fish {
    result.has(fish)
      == (fish.first_day <= day and venue.admits(fish) and will_return(fish, incidents))
  }

  claim every fish: Fish { result.count(other => other == fish) <= 1 }
  claim every i in 1..result.size {
    trust_of(result[i - 1], incidents) >= trust_of(result[i], incidents)
  }

  var coming = Fish.all.filter(
    fish => fish.first_day <= day and venue.admits(fish) and will_return(fish, incidents)
  )
  prove every fish: Fish { Fish.all.count(other => other == fish) == 1 }
  coming.sort_by(fish => -trust_of(fish, incidents))
  coming
}

// Locals that shun the station still swim past it, and so may see something that changes their
// minds. A visitor just goes elsewhere.
pub fn passers_by(incidents: [Incident]) -> List<Fish> {
  claim every fish: Fish {
    result.has(fish) == (fish.is_local() and not will_return(fish, incidents))
  }

  claim every fish: Fish { result.count(other => other == fish) <= 1 }

  prove every fish: Fish { Fish.all.count(other => other == fish) == 1 }
  Fish.all.filter(fish => fish.is_local() and not will_return(fish, incidents))
}
