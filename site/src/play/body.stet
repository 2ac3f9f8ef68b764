// The shape of a client's body as it swims. Nips, sight and the drawing all go by this one shape.
import math { pi }
import ../rules/fish { Species }
import ./reef { Vector, at }

// A place on a body is given by `along`, from 0 at the tail to 1 at the nose, and by `across`, from
// -1 at the back to 1 at the belly.
pub data Build {
  length: F64,
  // Half of the body's height where it's deepest, and how far along that is.
  depth: F64,
  hump: F64,
  // Half of its height at the root of the tail.
  tail_depth: F64,
  // A nose of 0.5 is round, and one of 1 is pointed.
  nose: F64,
  // How far the spine swings, and how many radians of its wave fit along the body.
  flex: F64 = 9.0,
  waves: F64 = 3.0,
}

pub table build_of(species: Species) -> Build {
  :grouper    => Build { length: 400.0, depth: 92.0, hump: 0.56, tail_depth: 27.0, nose: 0.68 }
  :sweetlips  => Build { length: 350.0, depth: 84.0, hump: 0.62, tail_depth: 18.0, nose: 0.62 }
  :parrotfish => Build { length: 360.0, depth: 80.0, hump: 0.6, tail_depth: 24.0, nose: 0.5 }
  :tang       => Build { length: 320.0, depth: 100.0, hump: 0.54, tail_depth: 13.0, nose: 0.66 }
  :eel        => Build { length: 490.0, depth: 38.0, hump: 0.8, tail_depth: 4.0, nose: 0.62, flex: 34.0, waves: 9.0 }
}

// Half of the body's height at this point.
pub fn Build.depth_at(self, along: F64) -> F64 {
  if along >= @hump {
    forward = (along - @hump) / (1.0 - @hump)
    return @depth * max(1.0 - forward * forward, 0.0).pow(@nose)
  }

  // A body that has a tail fin narrows to a wrist before it. An eel's is thick almost to its end.
  taper = if @tail_depth > 10.0 { 1.35 } else { 0.5 }
  @tail_depth + (@depth - @tail_depth) * (max(along, 0.0) / @hump * pi / 2.0).sin().pow(taper)
}

// A point of a body that's centered on the origin and faces right, at one phase of its stroke.
pub fn Build.point(self, along: F64, across: F64, stroke: F64) -> Vector {
  swing = @flex * (1.15 - along) * (stroke + along * @waves).sin()
  at((along - 0.5) * @length, swing + across * @depth_at(along))
}

pub fn Build.eye(self, stroke: F64) -> Vector {
  @point(1.0 - (22.0 + @depth * 0.35) / @length, -0.36, stroke)
}

// `facing` is 1 for right and -1 for left, and passes through the numbers between as a fish turns.
pub data Pose {
  center: Vector,
  scale: F64 = 1.0,
  facing: F64 = 1.0,
  tilt: F64 = 0.0,
  stroke: F64 = 0.0,
}

// Where a point of the body is on the reef.
pub fn Pose.locate(self, point: Vector) -> Vector {
  @center + (point * at(@facing, 1.0) * @scale).rotate(at(@tilt.cos(), @tilt.sin()))
}

pub const site_count = 10

// Morsels sit in two rows on most fish, and in a single file on an eel.
pub fn site_on(species: Species, site: Size, stroke: F64) -> Vector {
  side = if site % 2 == 0 { -1.0 } else { 1.0 }
  (along, across) = if species == :eel {
    (0.1 + 0.08 * F64(site), 0.2 * side)
  } else {
    (0.16 + 0.064 * F64(site), 0.52 * side)
  }

  build_of(species).point(along, across, stroke)
}
