// What the browser keeps, which all of its tabs share.
import json { Json }
import ./career { Career }

pub data Save is Json { career: Career? = none, best_score: Int = 0 }

// `known` is the game that this tab takes to be saved. Returns false if another tab has saved a
// different one, since the player can't have meant to give that up.
pub fn Save.start_game(edit self, known: Career?, seed: Int) -> Bool {
  claim result == (old @career is none or old @career == known)
  claim self == if result { Save { ..old self, career: Career(seed) } } else { old self }

  if @career is not none and @career != known { return false }
  @career = Career(seed)
  true
}

// Returns false if another tab has moved the game on since that morning, since saving the day would
// then rewrite the history.
pub fn Save.add_day(edit self, morning: Career, evening: Career) -> Bool {
  if @career is some(latest) and latest != morning { return false }
  @career = evening
  if evening.next_day() is none { @best_score = max(@best_score, evening.score()) }
  true
}
