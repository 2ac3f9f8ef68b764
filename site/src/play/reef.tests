import ../rules/fish { Fish }
import ./body
import ./poses { hovering }
import ./swimmer { Swimmer }

test "the picture takes in its edges, and nothing beyond them" {
  expect is_in_view(at(0.0, 0.0)) and is_in_view(at(1280.0, 720.0))
  for place in [at(-0.1, 300.0), at(1280.1, 300.0), at(600.0, -0.1), at(600.0, 720.1)] {
    expect not is_in_view(place)
  }
}

test "each shoal keeps its size, and stays in the picture and clear of the station" (
  tide: Tide,
  tick: u16,
) {
  for shoal in shoals(tide, F64(tick) / 60.0) {
    center = place_of(shoal.center)
    expect shoal.radius == 62 and is_in_view(center - 62.0) and is_in_view(center + 62.0)
    expect 249.0 <= (center - station).length() <= 351.0
  }
}

test "the Grotto's rocks hide the station's middle from five berths, and the Sandbar's from none" {
  fish = each(Fish.all)
  for berth in 0..berths.size {
    for eye in hovering(fish, :waiting(berth), 1.0).map(it => it.eye()) + [berths[berth]] {
      expect sight.is_clear(point_of(eye), point_of(station), rocks_at(:grotto)) == (berth == 0)
      expect sight.is_clear(point_of(eye), point_of(station), rocks_at(:sandbar))
    }
  }
}

// Points round the fish's body, fins and tail, and round its name tag.
fn outline(swimmer: Swimmer) -> List<Vector> {
  (build, pose) = (body.build_of(swimmer.fish.species), swimmer.pose)
  var points = List<Vector>()
  for side in [-1.0, 0.0, 1.0] {
    for step in 0..=20 {
      along = F64(step) / 20.0
      fin = if along < 0.85 { 32.0 } else { 0.0 }
      points.push(pose.locate(build.point(along, side, pose.stroke) + at(0.0, side * fin)))
    }

    if swimmer.fish.species != :eel {
      tail = at(-76.0 + 20.0 * side.abs(), 66.0 * side)
      points.push(pose.locate(build.point(0.0, 0.0, pose.stroke) + tail))
    }

    for y in [-12.0, 15.0, 43.0] {
      points.push(pose.center + at(75.0 * side, 160.0 * pose.scale + y))
    }
  }

  points
}

test "the Grotto's rocks stand clear of each client and its name, at a berth or at the station" {
  fish = each(Fish.all)
  var poses = hovering(fish, :served, 1.0) + hovering(fish, :served, -1.0)
  for berth in 0..berths.size { poses.append(hovering(fish, :waiting(berth), 1.0)) }
  points = poses.flat_map(outline)
  touched = rocks_at(:grotto).filter(rock => {
    points.any(point => (point - place_of(rock.center)).length() < F64(rock.radius))
  })

  expect touched == []
}
