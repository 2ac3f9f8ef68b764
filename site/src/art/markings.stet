// The colors and patterns by which each fish is recognized.
import ../play/body { Build }
import ../play/reef { at }
import ../rules/fish { Fish }
import ./brush { Pen, curve, disc, line, oval, scatter, toward }

pub data Colors { back: Str, belly: Str, fins: Str, pattern: Str }

fn colors(back: Str, belly: Str, fins: Str, pattern: Str) -> Colors {
  Colors { back, belly, fins, pattern }
}

pub table colors_of(fish: Fish) -> Colors {
  :gus    => colors("#b5302f", "#f58a54", "#8f2436", "#7fe3ff")
  :bertha => colors("#6b5a56", "#d9c4a3", "#54464a", "#3b2f38")
  :morag  => colors("#3f7a2f", "#b3cc55", "#7fae3c", "#27501f")
  :slink  => colors("#57407e", "#b392c9", "#8265ab", "#2c1f4a")
  :dot    => colors("#aab7c4", "#fbf6e4", "#e3c93f", "#3a3347")
  :humbug => colors("#c9d6e0", "#ffffff", "#f0cf35", "#232638")
  :mabel  => colors("#7b8fc9", "#e9e3f7", "#f29a4a", "#d9742b")
  :pia    => colors("#0f9e8e", "#86f0c8", "#ef7fb4", "#ff9ecb")
  :rio    => colors("#3aa03f", "#b6e86b", "#3d6fe0", "#2c74d6")
  :opal   => colors("#b04fa8", "#ffb3c4", "#46d1c4", "#7df0e3")
  :zip    => colors("#1c3fd1", "#4d8dff", "#ffd630", "#101a4d")
  :sunny  => colors("#ee8f12", "#ffd04a", "#ffe98a", "#c75c14")
}

// The pen should be clipped to the body.
pub fn draw(pen: Pen, fish: Fish, build: Build, stroke: F64) {
  color = colors_of(fish).pattern
  match fish.species {
    :grouper => draw_spots(pen, build, stroke, color, rows: 7, size: 3.0)
    :eel => draw_spots(pen, build, stroke, color, rows: 3, size: 4.5)
    :sweetlips if fish == :dot => draw_spots(pen, build, stroke, color, rows: 6, size: 4.6)
    :sweetlips => draw_stripes(pen, build, stroke, color)
    :parrotfish => draw_scales(pen, build, stroke, color)
    :tang => draw_swoosh(pen, build, stroke, color)
  }
}

fn draw_spots(pen: Pen, build: Build, stroke: F64, color: Str, rows: Int = 1, size: F64 = 1.0) {
  for i in 0..rows * 17 {
    along = 0.02 + 0.048 * (F64(i / rows) + 0.7 * scatter(i, 1))
    across = -1.0 + 1.8 * (F64(i % rows) + 0.2 + 0.6 * scatter(i, 2)) / F64(rows)
    radius = size * (0.45 + 0.5 * scatter(i, 3) + 0.3 * along)
    disc(pen, build.point(along, across, stroke), radius, "{color}b0")
  }
}

fn draw_stripes(pen: Pen, build: Build, stroke: F64, color: Str) {
  for across in [-0.8, -0.45, -0.1, 0.25, 0.58] {
    line(pen, curve(20, along => build.point(along, across, stroke)), color, 8.0 - 5.0 * across)
  }
}

fn draw_scales(pen: Pen, build: Build, stroke: F64, color: Str) {
  for column in 0..14 {
    for row in -3..=3 {
      center = build.point(0.06 + 0.05 * F64(column), 0.0, stroke)
        + at(0.0, 26.0 * F64(row) + 13.0 * F64(column % 2))
      line(pen, curve(4, t => center + toward(2.0 + 2.3 * t) * 13.0), "{color}90", 2.5)
    }
  }

  for across in [-0.7, 0.1, 0.55] {
    line(pen, curve(6, t => build.point(0.8 + 0.19 * t, across, stroke)), color, 6.0)
  }
}

fn draw_swoosh(pen: Pen, build: Build, stroke: F64, color: Str) {
  line(pen, curve(16, t => build.point(0.8 * t, -0.66, stroke)), color, 22.0)
  line(pen, curve(16, t => build.point(0.62 * t, 0.2 - 0.8 * t.powi(5), stroke)), color, 17.0)
  oval(pen, build.point(0.06, 0.0, stroke), at(13.0, 3.5), "#ffffffd0")
}
