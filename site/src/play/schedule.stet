// When each fish turns up. Clients come in groups, so that most cleanings have an audience.
import ../rules/fish { Fish }
import ../rules/incident { Incident }
import ../rules/line
import ../rules/opinion { will_return }
import ../rules/tide { ticks_per_day, ticks_per_second }
import ../rules/venue { Venue }

part proofs/schedule

const group_size = 4
const most_groups = Fish.all.size.ceil_div(group_size)

type GroupCount = Int where 1 <= it <= most_groups

pub data Arrival { fish: Fish, tick: Int, is_passing: Bool = false }

pub spec fn Arrival.is_visit_by(self, fish: Fish) -> Bool { @fish == fish and not @is_passing }

pub spec fn clients_among(planned: [Arrival]) -> [Fish] {
  planned.filter(arrival => not arrival.is_passing).map(arrival => arrival.fish)
}

pub spec fn is_in_time_order(planned: [Arrival]) -> Bool {
  every later in 0..planned.size {
    every earlier in 0..later { planned[earlier].tick <= planned[later].tick }
  }
}

pub fn arrivals(day: Int, venue: Venue, incidents: [Incident]) -> List<Arrival> {
  claim every fish: Fish {
    result.count(arrival => arrival.is_visit_by(fish))
      == if line.clients(day, venue, incidents).has(fish) { 1 } else { 0 }
  }

  // The clients are due in the order of the line, and everyone is due before dusk.
  claim clients_among(result) == line.clients(day, venue, incidents)
  claim is_in_time_order(result)
  claim every arrival in result { 0 <= arrival.tick < ticks_per_day }

  // Just the locals that shun the station are sent past it, and nobody turns up twice.
  claim every fish: Fish {
    result.count(arrival => arrival.fish == fish and arrival.is_passing)
      == if fish.is_local() and not will_return(fish, incidents) { 1 } else { 0 }
  }

  claim every fish: Fish { result.count(arrival => arrival.fish == fish) <= 1 }

  clients = line.clients(day, venue, incidents)
  groups = max(clients.size.ceil_div(group_size), 1)
  visits = plan_visits(clients, groups)
  passes = plan_passes(line.passers_by(incidents), groups)
  planned = (visits[..] + passes[..]).sorted_by(arrival => arrival.tick)
  proof sorting_keeps_the_line(planned, visits, passes)
  proof sorting_keeps_each_fish(planned, visits, passes)
  planned
}

fn plan_visits(clients: [Fish], groups: GroupCount) -> List<Arrival> {
  proved require clients.size <= groups * group_size
  claim result.map(it => it.fish) == clients
  claim result.all(it => not it.is_passing and 0 <= it.tick < ticks_per_day)
  claim every i in 1..result.size { result[i - 1].tick < result[i].tick }

  interval = ticks_per_day / groups
  var planned = List<Arrival>()
  for i, fish in clients {
    tick = i / group_size * interval + i % group_size * ticks_per_second
    planned.push(Arrival { fish, tick })
  }

  planned
}

// Passers-by come with the groups, when there's something to see.
fn plan_passes(passers: [Fish], groups: GroupCount) -> List<Arrival> {
  proved require passers.size <= Fish.all.size
  claim result.map(it => it.fish) == passers
  claim result.all(it => it.is_passing and 0 <= it.tick < ticks_per_day)

  interval = ticks_per_day / groups
  var planned = List<Arrival>()
  for i, fish in passers {
    tick = i % groups * interval + i / groups * 4 * ticks_per_second
    planned.push(Arrival { fish, tick, is_passing: true })
  }

  planned
}
