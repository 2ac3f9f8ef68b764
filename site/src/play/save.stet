// What the browser keeps, which all of its tabs share.
import json { Json }
import ../rules/chronicle { continues }
import ./attempt { Attempt }
import ./body
import ./career { Career }

pub type Save { pub readonly career: Career? = none, pub readonly best_score: Int = 0 }

pub Save is Json

pub fn Save.new() -> Save { Save {} }

// A save is damaged if more was eaten in a visit than a fish has room for, or if it holds a game
// that wasn't read, as when the game's name is misspelled.
pub fn Save.parse(text: Str) -> Save? {
  saved = try json.try_decode<Save>(text)
  is_damaged = match saved.career {
    some(game) => game.chronicle.visits.any(visit => visit.picked + visit.bites > body.site_count)
    none => mentions_a_game(text)
  }

  if is_damaged { none } else { saved }
}

// The decoder skips a field that it doesn't know, so a game under a damaged name reads as no game.
// `json.decode_strict` would refuse that, but it adds 20 KB to a download of 128 KB. So this looks
// in the text for a field that every game has, and that nothing else in a save does.
fn mentions_a_game(text: Str) -> Bool { text.contains(`"chronicle"`) }

// `known` is the game that the player is giving up. Returns false if another tab has saved a
// different one, since the player can't have meant to give that up.
pub fn Save.start_game(edit self, known: Career?, seed: Int) -> Bool {
  claim result == (old @career is none or old @career == known)
  claim self == if result { Save { ..old self, career: Career(seed) } } else { old self }

  if @career is not none and @career != known { return false }
  @career = Career(seed)
  true
}

// Returns false if another tab has moved the game on since that morning, since saving the day would
// then rewrite the history.
pub fn Save.add_day(edit self, attempt: Attempt) -> Bool {
  // Nothing is kept of a day that was abandoned, or on which the cleaner starved.
  proved require attempt.today.is_over() and not attempt.today.belly.is_empty()

  claim result == (old @career is none or old @career == attempt.morning)
  claim if not result { self == old self }
  claim if result {
    @career is some(now)
      and now.seed == attempt.morning.seed
      and now.belly == attempt.today.belly
      and now.chronicle == attempt.today.chronicle
  }

  // The day's place is saved with it, and every other day keeps its own.
  claim if result {
    @career is some(now) and every i, venue in now.venues {
      venue
        == if i + 1 == attempt.today.day { attempt.today.venue } else { attempt.morning.venues[i] }
    }
  }

  // Whichever tab played the day, all that was saved stays, and no day is repeated or skipped.
  claim if old @career is some(was) {
    @career is some(now)
      and continues(was.chronicle, now.chronicle)
      and now.days == was.days + Int(result)
  }

  // The best score never falls, and only the saving of a whole game can raise it.
  claim @best_score >= old @best_score
  claim if not result or attempt.today.day < 5 { @best_score == old @best_score }

  if @career is some(latest) and latest != attempt.morning { return false }
  evening = attempt.evening()
  @career = evening
  if evening.next_day() is none { @best_score = max(@best_score, evening.score()) }
  true
}
