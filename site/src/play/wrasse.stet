// The player's fish. Its position is that of its mouth.
import ./reef { Vector, at }

// Speeds are in units a tick, and times are in ticks.
const dart_speed = 20.0
const cruise_speed = 6.5
const chewing_time = 15
const dazed_time = 120

pub type Wrasse {
  pub readonly position: Vector = at(640.0, 250.0),
  pub readonly velocity: Vector = at(0.0, 0.0),
  pub readonly facing: F64 = 1.0,
  goal: Vector? = none,
  direction: Vector = at(0.0, 0.0),
  chewing: Int = 0,
  dazed: Int = 0,
}

pub fn Wrasse.new() -> Wrasse { Wrasse {} }

pub fn Wrasse.is_dazed(self) -> Bool { @dazed > 0 }

pub type Order = follow(Vector) | head(Vector) | nip_at(Vector) | nip

pub fn Wrasse.obey(edit self, order: Order) {
  match order {
    :follow(place) | :nip_at(place) => @goal = within_reef(place)
    :head(direction) => {
      @direction = direction.normalize_or_zero()
      @goal = none
    }
    :nip => {}
  }
}

// Moves on by a tick, and returns true if it nips where it now is. If it has a nip to make at
// `aim`, it finishes that before it follows the pointer again.
pub fn Wrasse.swim(edit self, aim: Vector?) -> Bool {
  claim if result { aim is not none }

  target = aim.map(within_reef)
  @chewing = max(@chewing - 1, 0)
  @dazed = max(@dazed - 1, 0)
  @velocity = @next_velocity(target)
  @position = within_reef(@position + @velocity)
  if @velocity.x.abs() > 1.0 { @facing = @velocity.x.sign() }

  has_arrived = target is some(place) and (place - @position).length() <= 1.0
  if @chewing > 0 or not has_arrived { return false }
  @chewing = chewing_time
  true
}

// A predator's snap sends it tumbling.
pub fn Wrasse.daze(edit self) {
  @dazed = dazed_time
  @velocity = at(-6.0 * @facing, -9.0)
}

fn Wrasse.next_velocity(self, aim: Vector?) -> Vector {
  if @is_dazed() { return @velocity * 0.94 }
  if aim is some(target) { return at_most(target - @position, dart_speed) }
  if @goal is some(target) { return at_most((target - @position) * 0.35, dart_speed) }
  @velocity.mix(@direction * cruise_speed, 0.25)
}

fn at_most(step: Vector, length: F64) -> Vector {
  step.normalize_or_zero() * min(step.length(), length)
}

fn within_reef(place: Vector) -> Vector { place.max(at(0.0, 0.0)).min(at(reef.width, reef.height)) }
