// A fish while it's near the station: what it's there for, and how it moves.
import random { Rng }
import ../rules/belly { Food }
import ../rules/chronicle { Ending, Visit, bites_to_bolt }
import ../rules/fish { Fish }
import ../rules/opinion { Opinion }
import ../rules/skin { Morsel, Skin }
import ../rules/tide { Tide, ticks_per_second }
import ../rules/venue { Venue }
import ./body { Pose }
import ./reef { Vector, at }

const slime_patches = 3

// How close a nip has to be. Slime takes a more exact aim, so that it's seldom bitten by mistake.
const parasite_reach = 27.0
const slime_reach = 21.0

// How long a visitor stays at the station with no parasite picked, whatever its opinion.
const station_patience = 12 * ticks_per_second

// Fish that aren't being cleaned are further off, and so look smaller. At the station a client
// grows toward a scale of 1, closing a share of the gap at each tick, until it can be nipped.
pub const distant_scale = 0.4
const closing_share = 0.06
const ready_scale = 0.9

// How long the day's first client takes to come close enough to be nipped. A card's warning rests
// on this, so the claim of `Card.of`, the pause screen and README.md each say what it comes to.
pub const approach_ticks = count_approach_ticks()

fn count_approach_ticks() -> Int {
  var scale = distant_scale, ticks = 0
  while scale <= ready_scale {
    scale = next_scale(scale, true)
    ticks += 1
  }

  ticks
}

pub type Errand = waiting(berth: Size) | served | leaving | passing

pub data Swimmer {
  fish: Fish,
  errand: Errand,
  pose: Pose,
  // This is 1 if it wants to face right, and -1 for left.
  heading: F64,
  velocity: Vector = at(0.0, 0.0),
  skin: Skin = Skin([], []),
  // These are in ticks, and are for the line. A local has no limit to its patience.
  patience: Int? = none,
  waited: Int = 0,
  // The ticks that it has spent at the station since it got there, or since the last pick.
  neglected: Int = 0,
}

pub fn Swimmer.client(
  fish: Fish,
  opinion: Opinion,
  tide: Tide,
  venue: Venue,
  berth: Size,
  edit rng: Rng,
) -> Swimmer {
  // Every client brings some parasites, and nothing has been eaten from it yet.
  claim result.skin.brought(:parasite) >= 2
  claim result.skin.brought(:parasite) == venue.parasites(opinion, tide)
  claim every food: Food { result.skin.eaten(food) == 0 }

  // However well a visitor thinks of the cleaner, it soon leaves.
  claim fish.is_local() or (result.patience is some(limit) and limit <= 12 * ticks_per_second)
  claim result.waited == 0 and result.neglected == 0

  var sites = List.filled_by(body.site_count, site => Size(site))
  rng.shuffle(edit sites)
  parasites = venue.parasites(opinion, tide)
  heading = heading_at(berth)
  Swimmer {
    fish,
    errand: :waiting(berth),
    pose: offstage(heading, reef.berths[berth].y),
    heading,
    skin: Skin(sites[slime_patches..slime_patches + parasites], sites[..slime_patches]),
    patience: if fish.is_local() { none } else { opinion.patience_seconds * ticks_per_second },
  }
}

pub fn Swimmer.passer_by(fish: Fish) -> Swimmer {
  heading = if Int(fish) % 2 == 0 { 1.0 } else { -1.0 }
  Swimmer { fish, errand: :passing, pose: offstage(heading, 120.0), heading }
}

fn offstage(heading: F64, y: F64) -> Pose {
  Pose { center: at(reef.station.x - heading * 760.0, y), scale: distant_scale, facing: heading }
}

// A waiting fish faces the station.
fn heading_at(berth: Size) -> F64 { (reef.station.x - reef.berths[berth].x).sign() }

pub fn Swimmer.is_client(self) -> Bool { @errand is :waiting(_) | :served }

pub fn Swimmer.is_served_visitor(self) -> Bool { @errand == :served and not @fish.is_local() }

pub fn Swimmer.has_lost_patience(self) -> Bool {
  if @is_served_visitor() { return @neglected >= station_patience }
  @errand is :waiting(_) and @patience is some(limit) and @waited >= limit
}

// This runs down from 1 to 0 for a visitor in line or at the station, and is none for anyone else.
pub fn Swimmer.patience_left(self) -> F64? {
  if @is_served_visitor() { return 1.0 - F64(@neglected) / F64(station_patience) }
  if @errand is :waiting(_) { 1.0 - F64(@waited) / F64(try @patience) } else { none }
}

pub fn Swimmer.has_gone(self) -> Bool {
  not @is_client()
    and (@pose.center.y < -90.0 or (@pose.center.x - reef.station.x) * @heading > 790.0)
}

pub fn Swimmer.eye(self) -> Vector { @pose.locate(body.build_of(@fish.species).eye(@pose.stroke)) }

pub fn Swimmer.place_of(self, morsel: Morsel) -> Vector {
  @pose.locate(body.site_on(@fish.species, morsel.site, @pose.stroke))
}

// It takes a client a moment to come close enough to be cleaned.
pub fn Swimmer.is_ready(self) -> Bool { @errand == :served and @pose.scale > ready_scale }

// No fish looks larger than this at each of the day's first ticks. Only the proofs use it, and they
// need a little room for rounding.
const rounding_room = 0.0001

const largest_scales = List.filled_by(approach_ticks, ticks => {
  1.0 - (1.0 - distant_scale - rounding_room) * (1.0 - closing_share - rounding_room).powi(ticks)
})

// It's no nearer than a fish could have come, this many ticks into the day.
pub spec fn Swimmer.is_approaching(self, ticks: Int) -> Bool {
  claim if result and ticks < approach_ticks { not @is_ready() }

  ticks >= approach_ticks or (ticks >= 0 and 0.0 <= @pose.scale <= largest_scales[ticks])
}

// The position of the morsel that a nip here would take. If a parasite is in reach, it's never
// slime.
pub fn Swimmer.morsel_at(self, place: Vector) -> Size? {
  if not @is_ready() { return none }
  if @nearest(:parasite, place, parasite_reach) is some(index) { return index }
  @nearest(:slime, place, slime_reach)
}

fn Swimmer.nearest(self, food: Food, place: Vector, reach: F64) -> Size? {
  var found: Size? = none
  var shortest = reach
  for index, morsel in @skin.morsels {
    distance = (@place_of(morsel) - place).length()
    if morsel.food == food and not morsel.is_eaten and distance <= shortest {
      found = index
      shortest = distance
    }
  }

  found
}

// Whether a nip here calls this fish forward. One that's still on its way back from the station
// can't be called, since the nip was probably meant for the new client.
pub fn Swimmer.is_called_at(self, place: Vector) -> Bool {
  :waiting(berth) = @errand else return false
  is_at_berth = (@pose.center - reef.berths[berth]).length() < 150.0
  is_at_berth and ((place - @pose.center) / at(115.0, 75.0)).length() <= 1.0
}

pub fn Swimmer.has_had_enough(self) -> Bool { @skin.eaten(:slime) >= @fish.most_bites() }

pub spec fn Swimmer.is_clean(self) -> Bool { @skin.eaten(:parasite) == @skin.brought(:parasite) }

pub spec fn Swimmer.is_unfinished(self) -> Bool {
  @skin.eaten(:parasite) < @skin.brought(:parasite) and @skin.eaten(:slime) < bites_to_bolt(@fish)
}

pub fn Swimmer.visit(self, day: Int, venue: Venue, ending: Ending) -> Visit {
  claim result.fish == @fish
    and result.day == day
    and result.venue == venue
    and result.ending == ending
  claim result.brought == @skin.morsels.count(it => it.food == :parasite)
  claim result.picked == @skin.morsels.count(it => it.food == :parasite and it.is_eaten)
  claim result.bites == @skin.morsels.count(it => it.food == :slime and it.is_eaten)

  Visit {
    fish: @fish,
    day,
    venue,
    brought: @skin.brought(:parasite),
    picked: @skin.eaten(:parasite),
    bites: @skin.eaten(:slime),
    ending,
  }
}

pub fn Swimmer.swim(edit self, tide: Tide, seconds: F64) {
  claim @waited == old @waited + Int(@errand is :waiting(_)) and @patience == old @patience
  claim @neglected == old @neglected + Int(@errand == :served)
  claim every ticks: Int {
    if (old self).is_approaching(ticks) { @is_approaching(ticks + 1) }
  }

  if @errand == :served { @neglected += 1 }
  if @errand is :waiting(berth) {
    @waited += 1
    @heading = heading_at(berth)
  }

  @velocity = @velocity.mix(@wanted_velocity(tide, seconds), 0.2)
  @pose.center += @velocity / F64(ticks_per_second)
  @pose.scale = next_scale(@pose.scale, @errand == :served)
  @pose.facing += (@heading - @pose.facing) * 0.12
  @pose.tilt += ((@velocity.y * @heading / 700.0).clamp(-0.5, 0.5) - @pose.tilt) * 0.1
  @pose.stroke += 0.04 + @velocity.length() / 3500.0
}

fn next_scale(scale: F64, is_served: Bool) -> F64 {
  // It closes at most 6% of the gap to 1, give or take rounding.
  claim if 0.0 <= scale <= 1.0 { 0.0 <= result <= 0.94 * scale + 0.060001 }

  scale + ((if is_served { 1.0 } else { distant_scale }) - scale) * closing_share
}

fn Swimmer.wanted_velocity(self, tide: Tide, seconds: F64) -> Vector {
  phase = seconds + F64(Int(@fish)) * 1.7
  drift = at(42.0 * (phase * 1.1).sin(), 34.0 * (phase * 1.7).sin()) * tide.sway
  target = match @errand {
    :waiting(berth) => reef.berths[berth] + drift * 0.2
    :served => reef.station + drift
    :leaving => return at(@heading * 420.0, -330.0)
    :passing => return at(@heading * 100.0, drift.y * 0.3)
  }

  gap = target - @pose.center
  gap.normalize_or_zero() * min(gap.length() * 4.5, 800.0)
}
