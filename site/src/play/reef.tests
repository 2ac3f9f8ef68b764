test "the picture takes in its edges, and nothing beyond them" {
  expect is_in_view(at(0.0, 0.0)) and is_in_view(at(1280.0, 720.0))
  for place in [at(-0.1, 300.0), at(1280.1, 300.0), at(600.0, -0.1), at(600.0, 720.1)] {
    expect not is_in_view(place)
  }
}

test "each shoal keeps its size, and stays in the picture and clear of the station" (
  tide: Tide,
  tick: u16,
) {
  for shoal in shoals(tide, F64(tick) / 60.0) {
    center = place_of(shoal.center)
    expect shoal.radius == 62 and is_in_view(center - 62.0) and is_in_view(center + 62.0)
    expect 249.0 <= (center - station).length() <= 351.0
  }
}
