// The reef from above, with the threads that made each fish's opinion.
import browser
import math { tau }
import ../play/body { Pose }
import ../play/chart { Thread, home_of }
import ../play/reef { Vector, at }
import ../rules/fish { Fish }
import ../rules/incident { Incident }
import ../rules/opinion { Opinion }
import ../wording
import ./brush { Pen, curve, disc, line, ring, scatter, shape, toward }
import ./cleaner
import ./client
import ./tones

const home_radius = 44.0

pub data Reputation { residents: List<Fish>, incidents: List<Incident>, chosen: Fish? }

// The last of the incidents stands out. If a fish is chosen, only its own threads are drawn.
pub fn draw(pen: Pen, shown: Reputation) {
  Reputation { residents, incidents, chosen } = shown
  draw_waters(pen)
  threads = chart.threads(incidents).filter(thread => chosen is none or chosen == thread.fish)
  for i, thread in threads {
    strand =
      threads[..i].count(other => other.fish == thread.fish and other.client == thread.client)
    is_latest = thread.moment == incidents.size - 1
    pen.global_alpha = if is_latest {
      1.0
    } else if chosen is not none or thread.impression < 0 {
      0.8
    } else {
      0.42
    }

    draw_thread(pen, thread, route_of(thread, strand), is_latest)
  }

  pen.global_alpha = 1
  draw_station(pen)
  for fish in residents { draw_home(pen, fish, opinion.opinion_of(fish, incidents)) }
}

fn draw_waters(pen: Pen) {
  pen.fill_style = "#07243d"
  pen.fill_rect(0, 0, chart.width, chart.height)
  for depth, color in ["#082c48", "#0a3753", "#0d455e", "#115367"] {
    radii = at(470.0, 470.0) - 42.0 * F64(depth)
    contour = curve(120, t => {
      ripple = 0.05 * (t * tau * 5.0 + 4.2).sin() + 0.02 * (t * tau * 13.0 + F64(depth)).sin()
      at(290.0, 340.0) + toward(t * tau) * radii * (1.0 + ripple)
    })

    shape(pen, contour, color)
    line(pen, contour, "#8fe3ff1c", 1.2)
  }

  for i in 0..140 {
    place = at(290.0, 340.0) + toward(scatter(i, 1) * tau) * (315.0 * scatter(i, 2).sqrt())
    disc(pen, place, 2.0 + 11.0 * scatter(i, 3).powi(3), "#6fd6c414")
  }

  pen.font = "italic 22px Georgia, serif"
  pen.fill_style = "#a9d8ea99"
  pen.text_align = :center
  pen.text_baseline = :middle
  pen.fill_text("The home reef", 100, 36)
  pen.fill_text("The open blue", 900, 36)
}

fn draw_thread(pen: Pen, thread: Thread, route: [Vector], is_latest: Bool) {
  color = tones.of_impression(thread.impression)
  width = 1.1 + 0.6 * F64(thread.impression.abs())
  if is_latest { line(pen, route, "#ffffff30", width + 9.0) }
  if not thread.was_felt() { pen.set_line_dash([5.0, 5.0 + width]) }
  line(pen, route, color, width)
  pen.set_line_dash(List<F64>())

  tip = route[route.size - 1]
  back = (route[route.size - 2] - tip).normalize_or_zero() * (4.0 + width)
  shape(
    pen,
    [
      tip - back * 0.7,
      tip + back + back.perpendicular() * 0.8,
      tip + back - back.perpendicular() * 0.8,
    ],
    color,
  )
  if is_latest {
    brush.write(pen, wording.signed(thread.impression), route[route.size * 3 / 4], 22, color)
  }
}

// `strand` counts the earlier threads between the same two places, so that they can fan out.
fn route_of(thread: Thread, strand: Int) -> List<Vector> {
  to = home_of(thread.fish)
  if thread.was_felt() {
    side = if strand % 2 == 0 { -1.0 } else { 1.0 }
    return arch(chart.station, to, side * 11.0 * F64((strand + 1) / 2))
  }

  // It curves through the open water between the station and the ring of homes.
  from = home_of(thread.client)
  inward = (chart.station - from).dot((to - from).normalize_or_zero().perpendicular())
  clearance = max(inward.abs() * 0.7, 90.0).copysign(inward)
  arch(from, to, inward - clearance + 5.0 + 9.0 * F64(strand))
}

// A curve from the rim of one home to the rim of another, which bows sideways by `bow`.
fn arch(from: Vector, to: Vector, bow: F64) -> List<Vector> {
  pull = from.mix(to, 0.5) + (to - from).normalize_or_zero().perpendicular() * (2.0 * bow)
  start = from + (pull - from).normalize_or_zero() * home_radius
  end = to + (pull - to).normalize_or_zero() * (home_radius + 9.0)
  curve(24, t => start.mix(pull, t).mix(pull.mix(end, t), t))
}

fn draw_station(pen: Pen) {
  brush.glow(pen, chart.station, 90.0, "#b8fbff", 90)
  disc(pen, chart.station, home_radius, "#1283ad")
  ring(pen, chart.station, home_radius, "#ffffff", 3.0)
  cleaner.draw_wrasse(pen, Pose { center: chart.station + at(32.0, -7.0), scale: 0.85 })
  brush.write(pen, "You", chart.station + at(0.0, 21.0), 16, "#ffffff")
}

fn draw_home(pen: Pen, fish: Fish, stance: Opinion) {
  (home, color) = (home_of(fish), tones.of_opinion(stance))
  brush.glow(pen, home, 85.0, color, 110)
  disc(pen, home, home_radius, "#082a45")
  ring(pen, home, home_radius, color, 5.0)
  facing = (chart.station.x - home.x).sign()

  // A tail fin sticks out behind the body, so a fish that has one is moved forward.
  center = home + at(if fish.species == :eel { 0.0 } else { 5.0 * facing }, 0.0)
  client.draw(
    pen,
    fish,
    Pose { center, scale: 0.158, facing },
    chart.station,
    is_cross: stance is :wary | :shunning,
  )
}
