import ./players

test "only a finished game sets the best score, and a worse one doesn't lower it" {
  fourth = players.play_day(players.play(2, :honest, 60, days: 3), :honest, 60)
  fifth = players.play_day(fourth.evening(), :honest, 60)
  var first = Save {}
  expect first.add_day(fourth) and first.best_score == 0
  expect first.add_day(fifth) and first.best_score == 706

  var later = Save { career: fourth.evening(), best_score: 800 }
  expect later.add_day(fifth) and later.best_score == 800
}

test "of three tabs that play the same day, only the first to finish counts" {
  tries = players.Habit.all.map(habit => players.play_day(Career(2), habit, 60))
  first = each(0..3)
  var saved = Save { career: Career(2) }
  expect saved.add_day(tries[first])
  for late in tries { expect not saved.add_day(late) }
  expect saved.career == tries[first].evening()
}
