// The words and flashes that float over the reef.
import browser
import ../play/reef { Vector, at }
import ../play/shift { Cue, Shift, cue_lifetime }
import ../play/swimmer { Swimmer }
import ../wording
import ./brush { Pen, line, ring, scatter, toward, write }
import ./tones

pub fn draw_name_tag(pen: Pen, today: Shift, swimmer: Swimmer) {
  if swimmer.errand == :leaving { return }
  place = name_place(swimmer)
  opinion = today.opinion_of(swimmer.fish)
  role = if swimmer.errand == :passing {
    "Passing by"
  } else if swimmer.fish.is_local() {
    "Local"
  } else {
    "Visitor"
  }

  write(pen, swimmer.fish.title, place, 20, "#ffffff")
  write(pen, "{role} · {opinion.label}", place + at(0.0, 20.0), 14, tones.of_opinion(opinion))
  if swimmer.patience_left() is some(left) { draw_patience(pen, bar_place(swimmer), left) }
}

fn name_place(swimmer: Swimmer) -> Vector {
  swimmer.pose.center + at(0.0, 160.0 * swimmer.pose.scale)
}

// At the station the patience bar goes over the name, since the remarks may come close under that.
pub fn bar_place(swimmer: Swimmer) -> Vector {
  name_place(swimmer) + at(0.0, if swimmer.errand == :served { -21.0 } else { 37.0 })
}

fn draw_patience(pen: Pen, center: Vector, left: F64) {
  start = center - at(50.0, 0.0)
  line(pen, [start, start + at(100.0, 0.0)], "#06223ae0", 11.0)
  line(
    pen,
    [start, start + at(100.0 * left, 0.0)],
    if left < 0.4 { tones.bad } else { "#ffffff" },
    6.0,
  )
}

pub fn draw_cue(pen: Pen, cue: Cue) {
  progress = F64(cue.age) / F64(cue_lifetime)
  eased = 1.0 - (1.0 - progress).powi(4)
  above = cue.place - at(0.0, 26.0 + 36.0 * eased)
  pen.global_alpha = min(2.5 * (1.0 - progress), 1.0)
  match cue.event {
    :ate(:parasite) => draw_burst(pen, cue.place, eased, 34.0, "#ffffff")
    :ate(:slime) => {
      draw_burst(pen, cue.place, eased, 80.0, "#ffd23f")
      write(pen, "Delicious!", above, 24, "#ffd23f")
    }
    :missed => ring(pen, cue.place, 6.0 + 16.0 * eased, "#ffffff", 2.01 - 2.0 * eased)
    :called => ring(pen, cue.place, 40.0 + 70.0 * eased, "#ffffff", 6.01 - 6.0 * eased)
    :snapped => write(pen, "SNAP!", above - at(0.0, 46.0), 40, tones.bad)
    :finished => {
      draw_burst(pen, cue.place, eased, 210.0, tones.good)
      write(pen, "Spotless!", above - at(0.0, 80.0), 32, "#ffffff")
    }
    :refilled => {}  // The belly's gauge shows this, where it can't cover a parasite.
    :judged(impression) => write(
      pen,
      "{wording.signed(impression)} trust",
      above - at(0.0, 16.0),
      22,
      tones.of_impression(impression),
    )
  }

  pen.global_alpha = 1
}

fn draw_burst(pen: Pen, center: Vector, spread: F64, radius: F64, color: Str) {
  for spark in 0..14 {
    place = center + toward(F64(spark) * 0.45) * (radius * spread * (0.6 + 0.4 * scatter(spark, 1)))
    brush.disc(pen, place, (3.0 + radius / 40.0) * (1.0 - spread).sqrt(), color)
  }
}
