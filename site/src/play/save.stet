// What the browser keeps, which all of its tabs share.
import json { Json }
import ./career { Career }

pub data Save is Json { career: Career? = none, best_score: Int = 0 }

// Returns false if another tab has moved the game on since that morning, since saving the day would
// then rewrite the history.
pub fn Save.add_day(edit self, morning: Career, evening: Career) -> Bool {
  if @career is some(latest) and latest != morning { return false }
  @career = evening
  if evening.next_day() is none { @best_score = max(@best_score, evening.score()) }
  true
}
