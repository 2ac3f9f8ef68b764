// Lines of sight. They're worked out in whole numbers, so that the answer is exact, and is the same
// when a saved moment is looked at again.
import json { Json }

part proofs/sight

pub const farthest = 2000

pub type Coordinate = Int where 0 <= it <= farthest

pub data Point is Json { x: Coordinate, y: Coordinate }

// Something round that no fish can see through, such as a boulder or a shoal.
pub data Cover is Json { center: Point, radius: Coordinate }

pub fn is_clear(eye: Point, target: Point, covers: [Cover]) -> Bool {
  claim result == every cover in covers { not passes_through(cover, eye, target) }

  covers.all(cover => not cover.blocks(eye, target))
}

// A line that only grazes the cover's edge isn't blocked.
pub fn Cover.blocks(self, eye: Point, target: Point) -> Bool {
  claim result == passes_through(self, eye, target)

  length = dot(eye, target, target)
  along = dot(eye, target, @center)
  clearance = dot(eye, @center, @center) - @radius * @radius
  proof nearest_point_decides(self, eye, target, length, along, clearance)

  // The line comes nearest to the center at the eye, at the target, or somewhere between them.
  if along <= 0 {
    clearance < 0
  } else if along >= length {
    clearance - 2 * along + length < 0
  } else {
    clearance * length < along * along
  }
}

// The dot product of the arrows from `origin` to `a` and to `b`.
fn dot(origin: Point, a: Point, b: Point) -> Int {
  (a.x - origin.x) * (b.x - origin.x) + (a.y - origin.y) * (b.y - origin.y)
}

// This is what it means to be blocked: some point between the eye and the target is in the cover.
pub spec fn passes_through(cover: Cover, eye: Point, target: Point) -> Bool {
  any steps: Int {
    any step: Int {
      steps > 0 and 0 <= step <= steps and is_inside(cover, eye, target, step, steps)
    }
  }
}

// Whether the point `step / steps` of the way from the eye to the target is inside the cover.
spec fn is_inside(cover: Cover, eye: Point, target: Point, step: Int, steps: Int) -> Bool {
  x = (eye.x - cover.center.x) * steps + (target.x - eye.x) * step
  y = (eye.y - cover.center.y) * steps + (target.y - eye.y) * step
  x * x + y * y < cover.radius * cover.radius * steps * steps
}
