test "a pose mirrors, shrinks and moves a point" {
  pose = Pose { center: at(500.0, 300.0), scale: 0.5, facing: -1.0 }
  expect pose.locate(at(100.0, 20.0)) == at(450.0, 310.0)
}

test "sites are far enough apart to aim at one of them" (species: Species, phase: u8) {
  places = List.filled_by(site_count, site => site_on(species, site, F64(phase) / 40.0))
  for i, place in places {
    for other in places[..i] { expect (place - other).length() > 38.0 }
  }
}
