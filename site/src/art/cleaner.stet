// The bluestreak cleaner wrasse, and the things that it eats.
import browser
import ../play/body { Pose }
import ../play/reef { Vector, at }
import ./brush { Pen, curve, disc, line, oval, shape, toward }

// The pose's center is the wrasse's mouth.
pub fn draw_wrasse(pen: Pen, pose: Pose) {
  edge = band(pose, -1.25, 1.25)
  shape(pen, edge, "#0a2240")
  line(pen, edge, "#0a2240", 2.0 * pose.scale)
  (head, tail) = (pose.center, point_on(pose, 1.0, 0.0))
  skin = pen.create_linear_gradient(head.x, head.y, tail.x, tail.y)
  skin.add_color_stop(0.2, "#fffbe0")
  skin.add_color_stop(0.6, "#4fd2ff")
  skin.add_color_stop(1, "#2a8cff")
  brush.trace_through(pen, band(pose, -1.1, 1.1))
  pen.fill_style = skin
  pen.fill()
  shape(pen, band(pose, -0.42, 0.26), "#0b1226")
  eye = point_on(pose, 0.13, -0.3)
  disc(pen, eye, 4.2 * pose.scale, "#ffffff")
  disc(pen, eye + at(pose.facing, 0.0), 2.5 * pose.scale, "#0b1226")
}

// A stripe down the whole length of the wrasse, between two heights.
fn band(pose: Pose, top: F64, bottom: F64) -> List<Vector> {
  curve(24, t => point_on(pose, t, top)) + curve(24, t => point_on(pose, 1.0 - t, bottom))
}

// `back` runs from 0 at the mouth to 1 at the end of the tail fin.
fn point_on(pose: Pose, back: F64, across: F64) -> Vector {
  depth = if back < 0.8 { 10.0 * (back.pow(0.62) * 3.1).sin() } else { 4.3 + (back - 0.8) * 28.0 }
  swing = 5.0 * back * back * (pose.stroke - back * 4.0).sin()
  pose.locate(at(-76.0 * back, swing + across * depth))
}

// A parasite has a pale rim, so that it stands out on any skin.
pub fn draw_parasite(pen: Pen, place: Vector, scale: F64, phase: F64) {
  angle = phase * 0.3 + 0.4 * (phase * 3.0).sin()
  ahead = toward(angle) * scale
  disc(pen, place, 15.0 * scale, "#1a0b2499")
  for leg in -1..=1 {
    reach = toward(angle + 1.57 + 0.55 * F64(leg) + 0.2 * (phase * 14.0 + F64(leg)).sin())
      * (12.0 * scale)
    line(pen, [place - reach, place + reach], "#ffffff", 1.8 * scale)
  }

  oval(pen, place, at(10.5, 7.5) * scale, "#ffffff", angle: angle)
  oval(pen, place, at(8.5, 5.6) * scale, "#f2255f", angle: angle)
  disc(pen, place + ahead * 5.5, 3.0 * scale, "#4a0a24")
}

pub fn draw_slime(pen: Pen, place: Vector, scale: F64, phase: F64) {
  brush.glow(pen, place, (30.0 + 4.0 * (phase * 3.0).sin()) * scale, "#fff3a0", 200)
  blob = curve(24, t => {
    angle = t * 6.283
    place + toward(angle) * ((14.0 + 1.8 * (angle * 3.0 + phase * 2.0).sin()) * scale)
  })

  shape(pen, blob, "#ffd23f")
  line(pen, blob, "#9a5b00", 1.6 * scale)
  oval(pen, place + at(-4.0, -5.0) * scale, at(5.0, 2.8) * scale, "#ffffff", angle: -0.6)
  disc(pen, place + at(5.0, 5.0) * scale, 1.8 * scale, "#fff6c9")
}

// What's left where slime was bitten off.
pub fn draw_wound(pen: Pen, place: Vector, scale: F64) {
  disc(pen, place, 11.0 * scale, "#ffe3e0c0")
  for tooth in 0..7 {
    disc(pen, place + toward(F64(tooth) * 0.9) * (7.0 * scale), 1.7 * scale, "#b8323f")
  }
}
