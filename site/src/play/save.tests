import ./players

test "only a finished game sets the best score, and a worse one doesn't lower it" {
  (nearly, whole) = (players.play(2, :honest, 60, days: 4), players.play(2, :honest, 60))
  var first = Save {}
  expect first.add_day(Career(2), nearly) and first.best_score == 0
  expect first.add_day(nearly, whole) and first.best_score == 706

  var later = Save { career: nearly, best_score: 800 }
  expect later.add_day(nearly, whole) and later.best_score == 800
}
