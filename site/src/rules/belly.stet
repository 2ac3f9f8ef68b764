// How well fed the cleaner is.
import json { Json }
import ./tide { Tide, ticks_per_day }
import ./venue { Venue }

// `worth` is how much of a full belly of 100 a mouthful fills.
pub table Food | worth: u8 {
  parasite     | 2
  slime        | 10
}

// With a crumb for each tick of the day, a day's hunger divides evenly among its ticks.
pub const crumbs_per_percent = ticks_per_day
const full = 100 * crumbs_per_percent

type Crumbs = Int where 0 <= it <= full

pub type Belly { pub readonly crumbs: Crumbs }

pub Belly is Json

pub fn Belly.new() -> Belly { Belly { crumbs: 70 * crumbs_per_percent } }

// This rounds up, so that it only says 0 once the cleaner has starved.
pub fn Belly.percent(self) -> Int {
  claim 0 <= result <= 100 and (result == 0) == @is_empty()

  @crumbs.ceil_div(crumbs_per_percent)
}

pub fn Belly.is_empty(self) -> Bool { @crumbs == 0 }

pub fn Belly.fill(edit self, food: Food) {
  claim @percent() == min(old @percent() + food.worth, 100)

  @crumbs = min(@crumbs + Int(food.worth) * crumbs_per_percent, full)
}

pub fn Belly.burn_for_a_tick(edit self, tide: Tide, venue: Venue) {
  @crumbs = max(@crumbs - venue.hunger(tide), 0)
}
