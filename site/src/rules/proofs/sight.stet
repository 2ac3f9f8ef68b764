// The proof that Cover.blocks only has to try the line's nearest point to the center.
part of sight

// Along the line, the squared distance to the center, less the squared radius, is a parabola.
spec fn parabola(length: Int, along: Int, clearance: Int, step: Int, steps: Int) -> Int {
  length * step * step - 2 * along * step * steps + clearance * steps * steps
}

spec fn dips_below_zero(length: Int, along: Int, clearance: Int) -> Bool {
  if along <= 0 {
    clearance < 0
  } else if along >= length {
    clearance - 2 * along + length < 0
  } else {
    clearance * length < along * along
  }
}

proof fn nearest_point_decides(
  cover: Cover,
  eye: Point,
  target: Point,
  length: Int,
  along: Int,
  clearance: Int,
) {
  require length == dot(eye, target, target) and along == dot(eye, target, cover.center)
  require clearance == dot(eye, cover.center, cover.center) - cover.radius * cover.radius
  claim passes_through(cover, eye, target) == dips_below_zero(length, along, clearance)

  if dips_below_zero(length, along, clearance) {
    step = if along <= 0 { 0 } else if along >= length { 1 } else { along }
    steps = if 0 < along < length { length } else { 1 }
    distance_is_parabola(cover, eye, target, length, along, clearance, step, steps)
    prove parabola(length, along, clearance, step, steps) < 0
  } else {
    prove every steps: Int {
      every step: Int {
        if steps > 0 and 0 <= step <= steps { not is_inside(cover, eye, target, step, steps) }
      }
    } by {
      distance_is_parabola(cover, eye, target, length, along, clearance, step, steps)
      stays_above_zero(length, along, clearance, step, steps)
    }
  }
}

proof fn distance_is_parabola(
  cover: Cover,
  eye: Point,
  target: Point,
  length: Int,
  along: Int,
  clearance: Int,
  step: Int,
  steps: Int,
) {
  require length == dot(eye, target, target) and along == dot(eye, target, cover.center)
  require clearance == dot(eye, cover.center, cover.center) - cover.radius * cover.radius
  claim is_inside(cover, eye, target, step, steps)
    == (parabola(length, along, clearance, step, steps) < 0)
}

proof fn stays_above_zero(length: Int, along: Int, clearance: Int, step: Int, steps: Int) {
  require length >= 0 and 0 <= step <= steps and not dips_below_zero(length, along, clearance)
  claim parabola(length, along, clearance, step, steps) >= 0

  if 0 < along < length {
    offset = length * step - along * steps

    // This part is a square.
    prove offset * offset >= 0

    // This part is how far the lowest point is above zero.
    prove (clearance * length - along * along) * steps * steps >= 0

    // Completing the square leaves just those two parts, and neither is negative.
    prove length * parabola(length, along, clearance, step, steps)
      == offset * offset + (clearance * length - along * along) * steps * steps
  }
}
