import ../rules/chronicle { Visit }
import ./players
import ./report

test "only a finished game sets the best score, and a worse one doesn't lower it" {
  fourth = players.play_day(players.honest_game(days: 3), :honest, 60)
  fifth = players.play_day(fourth.evening(), :honest, 60)
  var first = Save {}
  expect first.add_day(fourth) and first.best_score == 0
  expect first.add_day(fifth) and first.best_score == 706

  var later = Save { career: fourth.evening(), best_score: 800 }
  expect later.add_day(fifth) and later.best_score == 800
}

test "of three tabs that play the same day, only the first to finish counts" {
  tries = players.Habit.all.map(habit => players.play_day(Career(2), habit, 60))
  first = each(0..3)
  var saved = Save { career: Career(2) }
  expect saved.add_day(tries[first])
  for late in tries { expect not saved.add_day(late) }
  expect saved.career == tries[first].evening()
}

test "whatever is played can be read back" (seed: u8, habit: players.Habit) {
  played = Save { career: players.play(seed, habit, 60, days: 3), best_score: seed }
  expect Save.parse(json.encode(played)) == played
}

test "whatever is read has figures that add up" (visit: Visit, copies: u8) {
  var edited = Career(7)
  for _ in 0..copies { edited.chronicle.add_visit(visit) }
  game = Save.parse(json.encode(Save { career: edited }))?.career else return
  expect game.score() == Int(copies) * (2 * visit.picked + 10 * visit.bites) + 20 * Int(copies > 0)
  expect report.tally(game, visit.day).parasites == Int(copies) * visit.picked
}

test "a save with a reserve that no game could have is refused" {
  (belly, is_sound) = each(
    (`{"crumbs":1,"reserve":90000}`, true),
    (`{"crumbs":1,"reserve":90001}`, false),
    (`{"crumbs":1,"reserve":-1}`, false),
    (`{"crumbs":0,"reserve":1}`, false),
  )
  text = json.encode(Save { career: Career(7) }).replace(json.encode(Career(7).belly), belly)
  expect (Save.parse(text) is not none) == is_sound
}

test "a save whose game has lost its name is refused, and one that just has no game isn't" {
  text = json.encode(Save { career: Career(7), best_score: 700 })
  expect Save.parse(text.replace("career", "xareer")) is none
  expect Save.parse(`{"career":null,"best_score":700}`) == Save { best_score: 700 }
}
