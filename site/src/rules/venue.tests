test "each place burns its own share of a belly on days 2 to 5" {
  burned = Venue.all.map(venue => Tide.all[1..].map(tide => "{venue.hunger(tide)}").join(" "))
  expect burned.join(", ") == "95 125 110 125, 57 75 66 75, 133 175 154 175"
}

test "a client brings two more parasites to the Sandbar, up to seven" {
  (day, opinion, usual, at_the_sandbar) = each(
    (4, Opinion.wary, 2, 4),
    (4, Opinion.devoted, 4, 6),
    (3, Opinion.trusting, 6, 7),
    (3, Opinion.devoted, 7, 7),
  )
  brought = Venue.all.map(venue => Int(venue.parasites(opinion, Tide.on(day))))
  expect brought == [usual, usual, at_the_sandbar]
}
