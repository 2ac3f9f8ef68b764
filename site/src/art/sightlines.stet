// Who can see a place, and what's in the way of those who can't.
import browser
import math { tau }
import ../play/reef { Vector, at }
import ../rules/incident { Incident }
import ../rules/sight { Point }
import ./brush { Pen, disc, line }
import ./tones

// `weight` thickens everything, for a picture that's shown small.
pub fn draw(pen: Pen, incident: Incident, weight: F64 = 1.0) {
  for onlooker in incident.onlookers {
    eye = reef.place_of(onlooker.eye)
    can_see = incident.was_seen_by(onlooker.fish)
    if can_see {
      draw_beam(pen, eye, reef.place_of(incident.place), weight)
    } else {
      pen.set_line_dash([1.0, 8.0 * weight])
      line(pen, [eye, end_of_view(onlooker.eye, incident)], "#d5e8f5a0", 2.5 * weight)
      pen.set_line_dash(List<F64>())
    }

    draw_badge(pen, eye + at(0.0, -30.0 - 14.0 * weight), can_see, weight)
  }
}

fn draw_beam(pen: Pen, eye: Vector, place: Vector, weight: F64) {
  ahead = (place - eye).normalize_or_zero()
  (start, side) = (eye + ahead * 9.0, ahead.perpendicular() * 16.0)
  brush.shape(pen, [start, place + side, place - side], "{tones.sight}26")
  line(pen, [start, place], "{tones.sight}b0", 1.5 * weight)
}

// How far a blocked eye can see toward the incident, which is found by halving.
fn end_of_view(eye: Point, incident: Incident) -> Vector {
  var near = reef.place_of(eye), far = reef.place_of(incident.place)
  for _ in 0..9 {
    middle = near.mix(far, 0.5)
    if sight.is_clear(eye, reef.point_of(middle), incident.covers) {
      near = middle
    } else {
      far = middle
    }
  }

  near
}

// An eye that's open or shut.
fn draw_badge(pen: Pen, center: Vector, is_open: Bool, weight: F64) {
  lids = brush.curve(16, t => {
    turn = brush.toward(t * tau)
    center + at(9.5 * turn.x, 5.5 * turn.y * turn.y.abs()) * weight
  })

  disc(pen, center, 13.0 * weight, if is_open { tones.sight } else { "#06223ab0" })
  if is_open {
    line(pen, lids, "#06223a", 1.8 * weight)
    disc(pen, center, 3.2 * weight, "#06223a")
  } else {
    line(pen, lids, "#9db8cc", 1.6 * weight)
    line(pen, [center - 6.5 * weight, center + 6.5 * weight], "#9db8cc", 2.0 * weight)
  }
}
