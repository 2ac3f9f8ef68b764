// The Coral Head's scenery: sunbeams, a far reef and a brain coral.
import browser
import math { pi }
import ../play/reef { at, height, width }
import ./brush { Pen, curve, disc, line, oval, scatter, shape, toward }
import ./cover { Stone }
import ./flora { draw_anemone, draw_branch, draw_seagrass }

pub const stone = Stone {
  shades: ["#6a7fa3", "#3a4c75", "#1f2d52"],
  crust: ["#e98aa0", "#58b89c", "#c99be8", "#3f9c8c"],
}

pub fn draw_backdrop(pen: Pen) {
  pen.fill_style =
    brush.top_to_bottom(pen, 0.0, height, ["#35b6cf", "#1283ad", "#0b5686", "#0b4269"])
  pen.fill_rect(0, 0, width, height)
  draw_ridge(pen, 450.0, 1, "#0a5180")
  draw_sunbeams(pen)
  draw_ridge(pen, 575.0, 2, "#083d66")
  draw_sand(pen)
  draw_station(pen)
}

pub fn draw_corals(pen: Pen) {
  draw_branch(pen, at(90.0, 728.0), -1.5, 34.0, "#f0788f")
  draw_branch(pen, at(420.0, 730.0), -1.3, 27.0, "#f7a85c")
  draw_branch(pen, at(885.0, 730.0), -1.8, 30.0, "#b58cf0")
  draw_branch(pen, at(1205.0, 730.0), -1.6, 33.0, "#f7a85c")
}

pub fn draw_swaying(pen: Pen, seconds: F64) {
  for i, x in [20.0, 228.0, 450.0, 850.0, 1085.0, 1262.0] { draw_seagrass(pen, x, i, seconds) }
  draw_anemone(pen, at(175.0, 716.0), seconds, "#4fc9ae", "#d5fff0")
  draw_anemone(pen, at(510.0, 706.0), seconds + 1.0, "#a57be8", "#efe0ff")
  draw_anemone(pen, at(782.0, 706.0), seconds + 2.0, "#4fc9ae", "#d5fff0")
  draw_anemone(pen, at(1120.0, 718.0), seconds + 3.0, "#e06aa6", "#ffd9ee")
}

// A far wall of the reef, with corals along its top.
fn draw_ridge(pen: Pen, level: F64, salt: Int, color: Str) {
  shift = F64(salt) * 2.1
  crest = curve(
    64,
    t => at(t * width, level + 38.0 * (t * 8.0 + shift).sin() + 14.0 * (t * 29.0 + shift).sin()),
  )
  shape(pen, crest + [at(width, height), at(0.0, height)], color)
  for i in 1..crest.size by 4 {
    size = 12.0 + 14.0 * scatter(i, salt)
    if i % 3 == 0 {
      draw_branch(pen, crest[i] + at(0.0, 8.0), -pi / 2.0, size, color)
    } else {
      disc(pen, crest[i] + at(0.0, 8.0), size * 1.2, color)
    }
  }
}

fn draw_sunbeams(pen: Pen) {
  pen.fill_style = brush.top_to_bottom(pen, 0.0, 640.0, ["#eaffff2b", "#eaffff0d", "#eaffff00"])
  for i in 0..8 {
    x = 90.0 + 160.0 * F64(i) + 40.0 * (F64(i) * 1.9).sin()
    spread = 25.0 + 60.0 * scatter(i, 3)
    foot = x + (x - 900.0) * 0.35
    brush.trace_through(pen, [
      at(x, 0.0),
      at(x + spread, 0.0),
      at(foot + spread * 2.4, 640.0),
      at(foot, 640.0),
    ])
    pen.fill()
  }
}

fn draw_sand(pen: Pen) {
  dunes = curve(40, t => at(t * width, 660.0 + 10.0 * (t * 13.0).sin()))
  brush.trace_through(pen, dunes + [at(width, height), at(0.0, height)])
  pen.fill_style = brush.top_to_bottom(pen, 645.0, height, ["#3f8498", "#a9bba4"])
  pen.fill()
  for i in 0..40 {
    oval(pen, at(scatter(i, 8) * width, 678.0 + 40.0 * scatter(i, 9)), at(22.0, 1.5), "#ffffff22")
  }
}

// The brain coral that marks the station.
fn draw_station(pen: Pen) {
  foot = at(reef.station.x, 700.0)
  brush.glow(pen, reef.station, 330.0, "#b8fbff", 52)
  oval(pen, foot, at(175.0, 14.0), "#06304a55")
  brush.trace_through(pen, curve(32, t => foot + toward(-pi * t) * at(140.0, 105.0)))
  pen.fill_style = brush.top_to_bottom(pen, 595.0, foot.y, ["#f7b296", "#b45f78"])
  pen.fill()
  for fold in 1..=7 {
    radii = at(140.0, 105.0) * (F64(fold) / 7.7)
    groove = curve(70, t => foot + toward(-pi * t) * (radii + 3.5 * (t * F64(fold) * 11.0).sin()))
    line(pen, groove, "#8a3f6066", 4.0)
  }
}
