// Incidents, visits and bellies for tests to share.
import json
import ./belly { Belly, crumbs_per_percent }
import ./chronicle { Visit }
import ./fish { Fish }
import ./incident { Deed, Incident, Onlooker }
import ./sight { Cover, Point }

// A deed at the station. Those who see it are in open water on the left, and those from whom it's
// hidden are behind a boulder on the right.
pub fn incident(
  deed: Deed,
  client: Fish,
  seen_by: [Fish] = [],
  hidden_from: [Fish] = [],
  day: Int = 1,
) -> Incident {
  in_the_open = seen_by.map(fish => Onlooker { fish, eye: Point { x: 200, y: 200 } })
  behind_cover = hidden_from.map(fish => Onlooker { fish, eye: Point { x: 1100, y: 560 } })
  Incident {
    day,
    deed,
    client,
    place: Point { x: 640, y: 400 },
    onlookers: in_the_open + behind_cover,
    covers: [Cover { center: Point { x: 970, y: 520 }, radius: 60 }],
  }
}

// A visit on day 1 in which nothing was eaten.
pub fn visit(fish: Fish) -> Visit {
  Visit { fish, day: 1, brought: 5, picked: 0, bites: 0, ending: :closed }
}

// A belly and a reserve of exactly these percentages.
pub fn fed(percent: Int, reserve: Int = 0) -> Belly {
  with_crumbs(percent * crumbs_per_percent, reserve: reserve * crumbs_per_percent)
}

// This much in all, of which the reserve has whatever is over 100%.
pub fn fed_in_all(percent: Int) -> Belly { fed(min(percent, 100), reserve: max(percent - 100, 0)) }

// There are 4,500 crumbs to a percent.
pub fn with_crumbs(crumbs: Int, reserve: Int = 0) -> Belly {
  json.try_decode<Belly>("\{\"crumbs\":{crumbs},\"reserve\":{reserve}}") else panic("no such belly")
}
