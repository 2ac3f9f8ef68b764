// The Sandbar's scenery: bright shallows over rippled sand. All of it lies flat or is very thin,
// since there's nothing here to hide behind.
import browser
import math { pi, tau }
import ../play/reef { Vector, at, height, width }
import ./brush { Pen, curve, disc, glow, line, oval, scatter, shape, toward }
import ./flora { draw_seagrass }

pub fn draw_backdrop(pen: Pen) {
  pen.fill_style =
    brush.top_to_bottom(pen, 0.0, 600.0, ["#7fe6ee", "#35c0dc", "#1fa9cf", "#3cc2cf"])
  pen.fill_rect(0, 0, width, height)
  draw_sun(pen)
  draw_surface(pen)
  draw_bank(pen, 535.0, 1, ["#6fd3cc", "#a8e2cb"])
  draw_bank(pen, 572.0, 2, ["#aee3cc", "#ecebc4"])
  draw_bank(pen, 618.0, 3, ["#f3edc6", "#fbe3a9"])
  draw_ripples(pen)
  draw_station(pen)
  draw_starfish(pen, at(335.0, 682.0), 34.0, "#f2704e")
  draw_starfish(pen, at(1010.0, 694.0), 27.0, "#8a6fe0")
  draw_starfish(pen, at(860.0, 606.0), 14.0, "#f59a6a")
  for i, place in [at(95.0, 694.0), at(425.0, 640.0), at(905.0, 676.0), at(1188.0, 690.0)] {
    draw_scallop(
      pen,
      place,
      15.0 + 6.0 * scatter(i, 31),
      if i % 2 == 0 { "#f7a8b4" } else { "#fff8ec" },
    )
  }
}

pub fn draw_swaying(pen: Pen, seconds: F64) {
  for i, x in [14.0, 1248.0] { draw_seagrass(pen, x, i, seconds) }
  for i, burrow in [
    at(172.0, 706.0), at(214.0, 690.0), at(252.0, 710.0), at(1072.0, 708.0), at(1104.0, 692.0),
    at(1138.0, 712.0),
  ] {
    draw_garden_eel(pen, burrow, i, seconds)
  }
}

fn draw_sun(pen: Pen) {
  sun = at(820.0, -60.0)
  glow(pen, sun, 520.0, "#fffde6", 190)
  pen.fill_style = brush.top_to_bottom(pen, 0.0, 600.0, ["#ffffff30", "#ffffff12", "#ffffff00"])
  for ray in 0..11 {
    angle = 0.5 + 0.215 * F64(ray) + 0.06 * scatter(ray, 32)
    spread = 0.04 + 0.06 * scatter(ray, 33)
    brush.trace_through(pen, [
      sun,
      sun + toward(angle) * 1300.0,
      sun + toward(angle + spread) * 1300.0,
    ])
    pen.fill()
  }
}

// The waves, seen from below.
fn draw_surface(pen: Pen) {
  for row in 0..4 {
    level = 58.0 - 15.0 * F64(row)
    swell = curve(96, t => {
      at(t * width, level + 6.0 * (t * (44.0 - 7.0 * F64(row)) + F64(row) * 2.0).sin())
    })

    shape(pen, swell + [at(width, 0.0), at(0.0, 0.0)], "#ffffff1c")
    line(pen, swell, "#ffffff48", 1.5)
  }
}

// The farther a bank is, the more it takes the color of the water.
fn draw_bank(pen: Pen, level: F64, salt: Int, colors: [Str]) {
  crest = curve(48, t => at(t * width, level + 9.0 * (t * 7.0 + F64(salt) * 2.4).sin()))
  brush.trace_through(pen, crest + [at(width, height), at(0.0, height)])
  pen.fill_style = brush.top_to_bottom(pen, level - 9.0, level + 70.0, colors)
  pen.fill()
}

fn draw_ripples(pen: Pen) {
  for i in 0..130 {
    nearness = scatter(i, 34)
    start = at(scatter(i, 35) * (width + 80.0) - 80.0, 560.0 + 158.0 * nearness)
    size = 0.35 + nearness
    ripple = curve(10, t => start + at(85.0 * t, 2.6 * (t * 8.0 + F64(i)).sin()) * size)
    line(pen, ripple.map(point => point + at(0.0, 2.0 * size)), "#b98f4a30", 2.2 * size)
    line(pen, ripple, "#ffffff80", 1.5 * size)
  }
}

// The ring of furrows, dug by a pufferfish, that marks the station.
fn draw_station(pen: Pen) {
  (middle, radii) = (at(reef.station.x, 668.0), at(195.0, 44.0))
  oval(pen, middle, radii * 1.06, "#fff6d6")
  oval(pen, middle, radii, "#efd096")
  for furrow in 0..36 {
    spoke = toward(tau * F64(furrow) / 36.0) * radii
    ends = [middle + spoke * 0.56, middle + spoke * 0.97]
    line(pen, ends.map(point => point + at(1.5, 1.5)), "#c99c5890", 4.0)
    line(pen, ends, "#fff8e0", 3.0)
  }

  oval(pen, middle, radii * 0.5, "#fff6d6")
  for size in [0.42, 0.28, 0.14] {
    line(pen, curve(40, t => middle + toward(t * tau) * radii * size), "#d9b272", 2.0)
  }
}

fn draw_starfish(pen: Pen, middle: Vector, size: F64, color: Str) {
  for arm in 0..5 {
    reach = toward(tau * F64(arm) / 5.0 + size) * size
    (tip, side) = (middle + reach * at(1.0, 0.55), reach.perpendicular() * at(0.26, 0.16))
    outline = [middle + side, tip, middle - side]
    shape(pen, outline, color)
    line(pen, outline, color, size * 0.16)
  }

  for arm in 0..5 {
    reach = toward(tau * F64(arm) / 5.0 + size) * at(size, size * 0.55)
    for along in [0.25, 0.5, 0.75] { disc(pen, middle + reach * along, size * 0.045, "#fff3dc") }
  }
}

fn draw_scallop(pen: Pen, hinge: Vector, size: F64, color: Str) {
  rim = curve(6, t => hinge + toward(-pi * (0.17 + 0.66 * t)) * at(size, size * 0.8))
  oval(pen, hinge, at(size * 0.8, 2.5), "#b98f4a50")
  shape(pen, rim + [hinge], color)
  for point in rim {
    disc(pen, point, size * 0.17, color)
    line(pen, [hinge, point], "#b5685a70", 1.2)
  }
}

fn draw_garden_eel(pen: Pen, burrow: Vector, salt: Int, seconds: F64) {
  tall = 44.0 + 16.0 * scatter(salt, 36) + 4.0 * (seconds * 0.7 + F64(salt) * 2.0).sin()
  facing = (reef.station.x - burrow.x).sign()
  spine = curve(10, t => {
    sway = 4.0 * t * (seconds * 1.3 + F64(salt) - t * 4.0).sin()
    burrow + at(sway + facing * 13.0 * t.powi(5), -tall * (t * 1.7).sin())
  })

  oval(pen, burrow, at(8.0, 2.6), "#b98f4a")
  line(pen, spine, "#e8892b", 6.0)
  for band in [2, 4, 6] { disc(pen, spine[band], 3.0, "#fffaf0") }
  disc(pen, spine[10], 4.0, "#e8892b")
  disc(pen, spine[10] + at(0.0, -1.0), 2.3, "#ffffff")
  disc(pen, spine[10] + at(facing * 0.6, -1.0), 1.3, "#101828")
}
