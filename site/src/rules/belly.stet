// How well fed the cleaner is.
import json { Json }
import ./tide { Tide, ticks_per_day }
import ./venue { Venue }

// `worth` is how much of a full belly of 100 a mouthful fills.
pub table Food | worth: u8 {
  parasite     | 2
  slime        | 10
}

// With a crumb for each tick of the day, a day's hunger divides evenly among its ticks.
pub const crumbs_per_percent = ticks_per_day
const full = 100 * crumbs_per_percent

// How much of a full belly of 100 the reserve holds.
pub const most_reserve = 20
const full_reserve = most_reserve * crumbs_per_percent

type Crumbs = Int where 0 <= it <= full
type Reserve = Int where 0 <= it <= full_reserve

// The reserve is the fat that's kept from what didn't fit. Games saved without one have none.
pub type Belly { pub readonly crumbs: Crumbs, pub readonly reserve: Reserve = 0 }
  // So the cleaner starves only when both are empty.
  claim @crumbs > 0 or @reserve == 0

pub Belly is Json

pub fn Belly.new() -> Belly { Belly { crumbs: 70 * crumbs_per_percent } }

// All the crumbs that the cleaner has to live on.
pub fn Belly.total(self) -> Int { Int(@crumbs) + @reserve }

// The total after eating this much of a full belly of 100.
pub spec fn Belly.total_after(self, worth: Int) -> Int {
  min(@total() + worth * crumbs_per_percent, 120 * crumbs_per_percent)
}

// This rounds up, so that it only says 0 once the cleaner has starved.
pub fn Belly.percent(self) -> Int {
  claim 0 <= result <= 100 and (result == 0) == @is_empty()

  @crumbs.ceil_div(crumbs_per_percent)
}

pub fn Belly.reserve_percent(self) -> Int {
  claim (result - 1) * crumbs_per_percent < @reserve <= result * crumbs_per_percent

  @reserve.ceil_div(crumbs_per_percent)
}

pub fn Belly.is_empty(self) -> Bool {
  claim result == (@crumbs == 0 and @reserve == 0)

  @crumbs == 0
}

pub fn Belly.fill(edit self, food: Food) {
  claim @percent() == min(old @percent() + food.worth, 100)
  claim @total() == (old self).total_after(food.worth)

  // The reserve gets only what the belly has no room for.
  claim @reserve == old @reserve
    or (@reserve > old @reserve and @crumbs == 100 * crumbs_per_percent)

  // Nothing is wasted until both are full.
  claim @total() - (old self).total() == food.worth * crumbs_per_percent
    or (@crumbs == 100 * crumbs_per_percent and @reserve == 20 * crumbs_per_percent)

  offered = @crumbs + Int(food.worth) * crumbs_per_percent
  @crumbs = min(offered, full)
  @reserve = min(@reserve + offered - @crumbs, full_reserve)
}

pub fn Belly.burn_for_a_tick(edit self, tide: Tide, venue: Venue) {
  // Moving the reserve neither makes food nor loses any, and skips no hunger.
  claim @total() == max((old self).total() - venue.hunger(tide), 0)

  // It moves whole, and just when the belly runs out.
  claim @reserve == if old @crumbs > venue.hunger(tide) { old @reserve } else { 0 }

  left = @crumbs - venue.hunger(tide)
  if left > 0 {
    @crumbs = left
  } else {
    // The belly may run out partway through the tick, and the reserve then pays for the rest of it.
    @crumbs = max(left + @reserve, 0)
    @reserve = 0
  }
}
