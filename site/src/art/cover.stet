// The things that block a view. Each is drawn to fill the very circle that the rules use.
import browser
import math { tau }
import ../play/reef { at }
import ../rules/sight { Cover }
import ./brush { Pen, disc, oval, scatter, toward }

// Points that turn by this angle, as a sunflower's seeds do, fill a circle evenly.
const golden_angle = 2.39996

// How a place's rocks look. `shades` run from top to bottom, and `crust` has the colors of the
// sponges and algae on the side that gets the light.
pub data Stone { shades: [Str; 3], crust: [Str; 4] }

pub fn draw_rock(pen: Pen, rock: Cover, stone: Stone) {
  (center, radius) = (reef.place_of(rock.center), F64(rock.radius))
  pen.fill_style = brush.top_to_bottom(pen, center.y - radius, center.y + radius, stone.shades)
  pen.begin_path()
  pen.arc(center.x, center.y, radius, 0, tau)
  pen.fill()
  for i in 1..16 {
    pit = center + toward(F64(i) * golden_angle + radius) * (radius * (F64(i) / 22.0).sqrt())
    size = at(1.3, 0.9) * (radius * (0.03 + 0.06 * scatter(i, rock.radius)))
    oval(pen, pit + at(0.0, 1.5), size, "#a9c0e630")
    oval(pen, pit, size, "#22305580")
  }

  for i in 0..26 {
    angle = -0.25 - 2.65 * F64(i) / 25.0
    place = center + toward(angle) * (radius - 4.0 - 9.0 * scatter(i, rock.center.x))
    disc(
      pen,
      place,
      2.5 + 4.0 * scatter(i, rock.center.y),
      stone.crust[(i / 5 + rock.center.y) % 4],
    )
  }
}

// A ball of silversides, milling round its center.
pub fn draw_shoal(pen: Pen, shoal: Cover, seconds: F64) {
  (center, radius) = (reef.place_of(shoal.center), F64(shoal.radius))
  brush.glow(pen, center, radius * 1.35, "#0a3558", 255)
  count = 80
  for i in 1..=count {
    angle = F64(i) * golden_angle + seconds * (0.8 + 0.5 * scatter(i, 11))
    place = center + toward(angle) * ((radius - 3.0) * (F64(i) / F64(count)).sqrt())
    ahead = toward(angle).perpendicular()
    side = toward(angle) * 3.0
    outline = [
      place + ahead * 9.0,
      place + ahead * 3.0 + side,
      place - ahead * 7.0,
      place - ahead * 11.0 - side,
      place - ahead * 11.0 + side,
      place - ahead * 7.0,
      place + ahead * 3.0 - side,
    ]
    is_glinting = (angle * 2.0).sin() > 0.7
    brush.shape(
      pen,
      outline,
      if is_glinting { "#f2fcff" } else if i % 2 == 0 { "#b4d9ea" } else { "#7fb2d0" },
    )
  }
}
