// The small growths of the seabed, which any place may have.
import browser
import math { pi }
import ../play/reef { Vector, at, height }
import ./brush { Pen, curve, disc, line, scatter, toward }

pub fn draw_branch(pen: Pen, root: Vector, angle: F64, length: F64, color: Str, forks: Int = 3) {
  tip = root + toward(angle) * length
  line(pen, [root, tip], color, length * 0.36)
  if forks == 0 { return }
  draw_branch(pen, tip, angle - 0.5, length * 0.8, color, forks: forks - 1)
  draw_branch(pen, tip, angle + 0.46, length * 0.72, color, forks: forks - 1)
}

pub fn draw_seagrass(pen: Pen, x: F64, salt: Int, seconds: F64) {
  for blade in 0..6 {
    tall = 45.0 + 60.0 * scatter(blade, salt)
    lean = F64(blade - 3) * 7.0 + 13.0 * (seconds * 1.1 + x + F64(blade) * 0.5).sin()
    stalk = curve(6, t => at(x + F64(blade) * 4.0 + lean * t * t, height - tall * t))
    line(pen, stalk, if blade % 2 == 0 { "#1f8f78" } else { "#3cb58a" }, 4.5)
  }
}

pub fn draw_anemone(pen: Pen, foot: Vector, seconds: F64, color: Str, tip_color: Str) {
  for arm in 0..13 {
    angle = -pi * (0.1 + 0.8 * F64(arm) / 12.0)
    curl = 0.3 * (seconds * 1.4 + F64(arm) * 0.4).sin()
    reach = 34.0 + 14.0 * scatter(arm, 10)
    tentacle = curve(4, t => foot + toward(angle + curl * t) * (reach * t))
    line(pen, tentacle, color, 6.0)
    disc(pen, tentacle[4], 3.2, tip_color)
  }
}
