// The Grotto's scenery: a dim cave, with one shaft of daylight and things that glow. Its walls are
// all far off and faint, so that only the rocks look as if they'd hide anything.
import browser
import math { pi, tau }
import ../play/reef { Vector, at, height, width }
import ./brush { Pen, curve, disc, glow, line, oval, scatter, shape, toward }
import ./cover { Stone }
import ./flora { draw_anemone, draw_branch }

pub const stone = Stone {
  shades: ["#7a78b4", "#4a4884", "#2e2c60"],
  crust: ["#5fd6d0", "#8f86dc", "#a79cec", "#4a9fc0"],
}

pub fn draw_backdrop(pen: Pen) {
  draw_vaults(pen)
  draw_roof(pen)
  draw_daylight(pen)
  draw_floor(pen)
  draw_station(pen)
}

pub fn draw_corals(pen: Pen) {
  for (x, angle, color) in [
    (70.0, -1.45, "#8f7bff"),
    (440.0, -1.3, "#45e0d0"),
    (872.0, -1.8, "#e58cff"),
    (1215.0, -1.65, "#45e0d0"),
  ] {
    glow(pen, at(x, 680.0), 95.0, color, 60)
    draw_branch(pen, at(x, 730.0), angle, 27.0, color)
  }
}

pub fn draw_swaying(pen: Pen, seconds: F64) {
  for i, x in [18.0, 215.0, 500.0, 790.0, 1078.0, 1262.0] { draw_lanterns(pen, x, i, seconds) }
  draw_anemone(pen, at(155.0, 718.0), seconds, "#3f4fb5", "#9ffcff")
  draw_anemone(pen, at(1140.0, 718.0), seconds + 2.0, "#6b3fa8", "#ffc8f6")
}

// The cave runs back through one arch after another, to where the sea glimmers.
fn draw_vaults(pen: Pen) {
  walls = ["#101336", "#141a44", "#172251", "#192b5e", "#1a366b", "#1b4278"]
  pen.fill_style = walls[0]
  pen.fill_rect(0, 0, width, height)
  for depth, color in walls[1..] {
    radii = at(720.0, 640.0) - at(118.0, 84.0) * F64(depth)
    arch = curve(90, t => {
      crags = 0.035 * (t * 19.0 + F64(depth) * 2.3).sin() + 0.014 * (t * 53.0 + F64(depth)).sin()
      at(640.0, 690.0) + toward(-pi * t) * radii * (1.0 + crags)
    })

    shape(pen, arch, color)
    for i in 26..66 by 2 {
      if scatter(i, depth) < 0.45 { continue }
      draw_drip(
        pen,
        arch[i] - at(0.0, 8.0),
        (34.0 + 50.0 * scatter(i, 20)) * radii.y / 640.0,
        walls[depth],
      )
    }
  }
}

// The roof stays above the fish that pass by.
fn draw_roof(pen: Pen) {
  edge =
    curve(48, t => at(t * width, 20.0 + 9.0 * (t * 23.0).sin() + 26.0 * (2.0 * t - 1.0).powi(4)))
  shape(pen, edge + [at(width, 0.0), at(0.0, 0.0)], "#080a22")
  for i, root in edge {
    draw_drip(pen, root, 8.0 + 36.0 * scatter(i, 21).powi(2), "#080a22")
  }

  for i in 0..110 {
    speck = at(scatter(i, 22) * width, 8.0 + 150.0 * scatter(i, 23).powi(3))
    color = if i % 3 == 0 { "#d6a8ff" } else { "#7ff5e6" }
    glow(pen, speck, 6.0 + 8.0 * scatter(i, 24), color, 70)
    disc(pen, speck, 0.7 + scatter(i, 24), color)
  }
}

// A stalactite.
fn draw_drip(pen: Pen, root: Vector, length: F64, color: Str) {
  half = 4.0 + length * 0.2
  outline =
    curve(8, t => root + at(half * (2.0 * t - 1.0), length * (1.0 - (2.0 * t - 1.0).abs()).powi(2)))
  shape(pen, outline + [root - at(0.0, 10.0)], color)
}

// It falls on the station from a crack in the roof.
fn draw_daylight(pen: Pen) {
  crack = at(745.0, 0.0)
  glow(pen, crack, 190.0, "#a8ecff", 110)
  pen.fill_style = brush.top_to_bottom(pen, 0.0, 690.0, ["#c8f6ff26", "#a8e4ff12", "#a8e4ff06"])
  for spread in [0.35, 0.65, 1.0] {
    brush.trace_through(pen, [
      crack - at(48.0 * spread, 0.0),
      crack + at(48.0 * spread, 0.0),
      at(610.0 + 230.0 * spread, 690.0),
      at(610.0 - 230.0 * spread, 690.0),
    ])
    pen.fill()
  }

  oval(pen, crack, at(50.0, 10.0), "#e4fbff")
}

fn draw_floor(pen: Pen) {
  silt = curve(40, t => at(t * width, 664.0 + 8.0 * (t * 11.0 + 1.0).sin()))
  brush.trace_through(pen, silt + [at(width, height), at(0.0, height)])
  pen.fill_style = brush.top_to_bottom(pen, 650.0, height, ["#232c62", "#3a3f78"])
  pen.fill()
  for i in 0..60 {
    pebble = at(scatter(i, 25) * width, 680.0 + 38.0 * scatter(i, 26))
    oval(pen, pebble, at(2.4, 1.0) * (1.5 + 3.0 * scatter(i, 27)), "#aab8ff22")
  }
}

// The clump of tube sponges that marks the station.
fn draw_station(pen: Pen) {
  foot = at(reef.station.x, 702.0)
  glow(pen, reef.station, 330.0, "#8fdcff", 40)
  oval(pen, foot, at(190.0, 16.0), "#a8e4ff26")
  for tube in [-4, 4, -3, 3, -2, 2, -1, 1, 0] {
    root = foot + at(19.0 * F64(tube), -6.0)
    lean = -pi / 2.0 + 0.11 * F64(tube)
    mouth = root + toward(lean) * (74.0 - 11.0 * F64(tube.abs()) + 20.0 * scatter(tube, 28))
    line(pen, [root, mouth], "#2c2670", 25.0)
    line(pen, [root, mouth], if tube % 2 == 0 { "#7d5fd6" } else { "#5c55c4" }, 21.0)
    line(pen, [root - at(5.0, 0.0), mouth - at(5.0, 0.0)], "#ffffff22", 4.0)
    glow(pen, mouth, 34.0, "#7ff5e6", 90)
    oval(pen, mouth - at(0.0, 4.0), at(11.0, 6.0), "#9ffcf0", angle: lean + pi / 2.0)
    oval(pen, mouth - at(0.0, 4.0), at(7.5, 3.4), "#1d1a55", angle: lean + pi / 2.0)
  }
}

// Thin stalks, each with a light at its tip.
fn draw_lanterns(pen: Pen, x: F64, salt: Int, seconds: F64) {
  for stem in 0..4 {
    tall = 34.0 + 52.0 * scatter(stem, salt)
    lean = F64(stem - 2) * 9.0 + 8.0 * (seconds * 0.8 + x + F64(stem) * 0.6).sin()
    stalk = curve(6, t => at(x + F64(stem) * 6.0 + lean * t * t, height - tall * t))
    line(pen, stalk, "#2f7f9c", 2.5)
    pulse = (seconds * 1.3 + tau * scatter(stem, salt + 7)).sin()
    disc(pen, stalk[6], 9.0 + 2.0 * pulse, "#7ff5e628")
    disc(pen, stalk[6], 3.4, "#c8fff6")
  }
}
