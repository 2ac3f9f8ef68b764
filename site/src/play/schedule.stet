// When each fish turns up. Clients come in groups, so that most cleanings have an audience.
import ../rules/fish { Fish }
import ../rules/incident { Incident }
import ../rules/line
import ../rules/tide { ticks_per_day, ticks_per_second }

const group_size = 4

pub data Arrival { fish: Fish, tick: Int, is_passing: Bool = false }

pub spec fn Arrival.is_visit_by(self, fish: Fish) -> Bool { @fish == fish and not @is_passing }

pub fn arrivals(day: Int, incidents: [Incident]) -> List<Arrival> {
  claim every fish: Fish {
    result.count(arrival => arrival.is_visit_by(fish))
      == if line.clients(day, incidents).has(fish) { 1 } else { 0 }
  }

  clients = line.clients(day, incidents)
  groups = max(clients.size.ceil_div(group_size), 1)
  interval = ticks_per_day / groups
  var planned = List<Arrival>()
  for i, fish in clients {
    invariant planned.map(it => it.fish) == clients[..i] and planned.all(it => not it.is_passing)

    tick = i / group_size * interval + i % group_size * ticks_per_second
    planned.push(Arrival { fish, tick })
  }

  // Passers-by come with the groups, when there's something to see.
  for i, fish in line.passers_by(incidents) {
    invariant every other: Fish {
      planned.count(it => it.is_visit_by(other)) == clients.count(it => it == other)
    }

    tick = i % groups * interval + i / groups * 4 * ticks_per_second
    planned.push(Arrival { fish, tick, is_passing: true })
  }

  planned.sorted_by(arrival => arrival.tick)
}
