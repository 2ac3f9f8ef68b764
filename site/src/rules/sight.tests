const boulder = Cover { center: Point { x: 100, y: 100 }, radius: 20 }

fn sees(eye: (Coordinate, Coordinate), target: (Coordinate, Coordinate)) -> Bool {
  is_clear(Point { x: eye.0, y: eye.1 }, Point { x: target.0, y: target.1 }, [boulder])
}

test "a boulder hides what's behind it, but not what's in front of it" {
  expect not sees((0, 100), (200, 100))
  expect sees((0, 100), (70, 100))
  expect sees((130, 100), (200, 100))
}

test "a line that grazes a boulder is clear" {
  expect sees((0, 80), (200, 80))
  expect not sees((0, 81), (200, 81))
}

test "nothing is seen from inside cover, or inside it" {
  expect not sees((100, 110), (100, 300))
  expect not sees((100, 300), (100, 110))
  expect not sees((100, 110), (100, 110))
}

test "sight is the same in both directions" (a: Point, b: Point, covers: List<Cover>) {
  expect is_clear(a, b, covers) == is_clear(b, a, covers)
}
