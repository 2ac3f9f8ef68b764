// The game that the browser keeps, and what the player is told when that can't be read.
import storage
import widgets/toasts
import ./play/attempt { Attempt }
import ./play/career { Career }
import ./play/save { Save }
import ./wording

live slot = storage.slot("cleaning-station", Save(), from_text: Save.parse)

// While the save is unreadable, the game and the best score stay as this tab last read them.
pub live career = @slot.value.career
pub live best_score = @slot.value.best_score
pub live is_unreadable = @slot.is_unreadable

// Returns false if another tab has saved a game other than `given_up`.
pub fn start_game(given_up: Career?) -> Bool {
  seed = Random.below(1_000_000)
  catch_up()
  @slot.change(it => it.start_game(given_up, seed))
}

// Returns false if another tab has moved the game on since that morning.
pub fn add_day(finished: Attempt) -> Bool {
  proved require finished.today.is_over() and not finished.today.belly.is_empty()

  catch_up()
  @slot.change(it => it.add_day(finished))
}

// Warns the player as soon as the save can't be read, unless the screen has a notice of its own.
pub view Watch(has_notice: Bool) {
  task follow_save {
    restart on @is_unreadable

    if @is_unreadable and not has_notice { warn() }
  }
}

// A tab that was asleep may only now find that the save can't be read. It's about to be replaced,
// before `Watch` or a notice can see that, so the warning has to come from here.
fn catch_up() {
  was_told = @is_unreadable
  @slot.read_again()
  if @is_unreadable and not was_told { warn() }
}

// This stays until it's dismissed, since the player may be in another tab.
fn warn() {
  toasts.show(wording.unreadable_save, kind: :warning, duration: 0s)
}
