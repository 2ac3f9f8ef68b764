// Where things are on the reef. The same covers block sight in the rules and are drawn on the page.
import math { pi }
import vectors { Vec2 }
import ../rules/sight { Coordinate, Cover, Point }
import ../rules/tide { Tide }
import ../rules/venue { Venue }

pub type Vector = Vec2<F64>

pub fn at(x: F64, y: F64) -> Vector { Vec2 { x, y } }

pub const width = 1280.0
pub const height = 720.0

// Where the client who is being cleaned hovers.
pub const station = at(640.0, 395.0)

// Where clients wait.
pub const berths = [
  at(150.0, 190.0), at(1130.0, 180.0), at(125.0, 365.0), at(1160.0, 350.0), at(135.0, 545.0),
  at(1165.0, 530.0),
]

pub table rocks_at(venue: Venue) -> [Cover] {
  :coral_head => coral_head_rocks
  :grotto     => grotto_rocks
  :sandbar    => []
}

// The high berths have a fine view, and these block only some of the view from the low ones.
const coral_head_rocks = [
  boulder(352, 522, 36),
  boulder(318, 572, 50),
  boulder(372, 596, 42),
  boulder(285, 650, 52),
  boulder(392, 676, 50),
  boulder(328, 700, 62),
  boulder(992, 378, 36),
  boulder(962, 428, 44),
  boulder(1004, 478, 48),
  boulder(950, 520, 46),
  boulder(1000, 572, 60),
  boulder(925, 612, 48),
  boulder(1040, 664, 52),
  boulder(955, 690, 72),
]

// Two pillars stand in the gaps between the berths and the station. Only the highest berth on the
// left looks over them.
const grotto_rocks = [
  boulder(274, 312, 24),
  boulder(270, 350, 32),
  boulder(272, 398, 34),
  boulder(274, 448, 35),
  boulder(284, 500, 37),
  boulder(304, 552, 44),
  boulder(290, 618, 52),
  boulder(362, 622, 40),
  boulder(398, 690, 50),
  boulder(308, 700, 66),
  boulder(972, 200, 26),
  boulder(980, 238, 36),
  boulder(1004, 284, 38),
  boulder(1008, 338, 36),
  boulder(1010, 392, 36),
  boulder(1008, 446, 37),
  boulder(1002, 502, 41),
  boulder(984, 560, 50),
  boulder(926, 624, 44),
  boulder(1010, 636, 56),
  boulder(952, 700, 68),
]

fn boulder(x: Coordinate, y: Coordinate, radius: Coordinate) -> Cover {
  Cover { center: Point { x, y }, radius }
}

// Each shoal sweeps back and forth along an arc round the station, crossing the lines of sight.
data Patrol { bearing: F64, sweep: F64, pace: F64 }

const patrols = [
  Patrol { bearing: -0.82 * pi, sweep: 0.55, pace: 0.42 },
  Patrol { bearing: -0.26 * pi, sweep: 0.42, pace: -0.33 },
  Patrol { bearing: -0.62 * pi, sweep: 1.25, pace: -0.2 },
]

pub fn shoals(tide: Tide, seconds: F64) -> List<Cover> {
  patrols[..tide.shoals].map(patrol => {
    angle = patrol.bearing + patrol.sweep * (seconds * patrol.pace).sin()
    Cover { center: point_of(station + at(350.0 * angle.cos(), 250.0 * angle.sin())), radius: 62 }
  })
}

pub fn covers(venue: Venue, tide: Tide, seconds: F64) -> List<Cover> {
  shoals(tide, seconds) + rocks_at(venue)
}

pub fn is_in_view(place: Vector) -> Bool { 0.0 <= place.x <= width and 0.0 <= place.y <= height }

pub fn point_of(place: Vector) -> Point {
  Point {
    x: place.x.round().to_int_clamped(0, sight.farthest),
    y: place.y.round().to_int_clamped(0, sight.farthest),
  }
}

pub fn place_of(point: Point) -> Vector { at(F64(point.x), F64(point.y)) }
