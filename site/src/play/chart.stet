// The map of a reputation: where each fish lives, and a thread for each thing that it remembers.
import ../rules/fish { Fish }
import ../rules/incident { Incident }
import ./reef { Vector, at }

pub const width = 1000.0
pub const height = 640.0
pub const station = at(480.0, 310.0)

// Locals live on the reef to the west, and visitors out in the open water.
pub table home_of(fish: Fish) -> Vector {
  :humbug => at(450.0, 75.0)
  :dot    => at(270.0, 105.0)
  :gus    => at(120.0, 210.0)
  :slink  => at(95.0, 375.0)
  :morag  => at(220.0, 500.0)
  :bertha => at(390.0, 545.0)
  :mabel  => at(560.0, 545.0)
  :pia    => at(660.0, 80.0)
  :zip    => at(830.0, 140.0)
  :rio    => at(905.0, 280.0)
  :sunny  => at(885.0, 430.0)
  :opal   => at(760.0, 530.0)
}

// A thread runs to the fish that remembers. It starts at the station if the fish felt the deed, and
// at the client if it only saw it.
pub data Thread { moment: Size, fish: Fish, client: Fish, impression: Int }

pub fn Thread.was_felt(self) -> Bool { @fish == @client }

pub fn threads_of(incident: Incident, moment: Size) -> List<Thread> {
  claim every fish: Fish {
    result.any(thread => thread.fish == fish) == incident.is_known_to(fish)
  }

  claim every thread in result { thread.impression == incident.impression_on(thread.fish) }
  claim every thread in result { thread.client == incident.client and thread.moment == moment }

  Fish.all.filter(fish => incident.is_known_to(fish)).map(fish => {
    Thread { moment, fish, client: incident.client, impression: incident.impression_on(fish) }
  })
}

pub fn threads(incidents: [Incident]) -> List<Thread> {
  var all = List<Thread>()
  for moment, incident in incidents { all.append(threads_of(incident, moment)) }
  all
}
