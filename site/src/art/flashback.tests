import ../rules/samples

test "a visitor that gave up is drawn as large as it was, at the station or in the line" {
  at_the_station = samples.incident(:ignored, :pia)
  expect client_pose(at_the_station).scale == 1.0
  for berth in reef.berths {
    expect client_pose(Incident { ..at_the_station, place: reef.point_of(berth) }).scale == 0.4
  }
}
