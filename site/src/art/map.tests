test "a witness's thread runs from the client to the witness, round the station" (
  patient: Fish,
  fish: Fish,
) {
  if patient == fish { return }
  route = route_of(Thread { moment: 0, fish, client: patient, impression: -5 }, 0)
  expect (route[0] - home_of(patient)).length() < 60.0
  expect (route[route.size - 1] - home_of(fish)).length() < 60.0
  expect route.all(point => (point - chart.station).length() > home_radius)
}
