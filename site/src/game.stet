// The state of the game, and the clock that moves it on.
import storage
import widgets/toasts
import ./play/attempt { Attempt }
import ./play/autopilot
import ./play/career { Career }
import ./play/save { Save }
import ./play/wrasse { Order }
import ./rules/tide { ticks_per_second }
import ./rules/venue { Venue }
import ./sound
import ./wording

const step_ms = 1000.0 / F64(ticks_per_second)

// A frame that comes later than this doesn't move the game on any further.
const longest_frame_ms = 250.0

pub type Phase = title | playing | paused | evening

live saved = storage.slot("cleaning-station", Save(), from_text: Save.parse)

pub var phase = Phase.title

// Behind the title, this is a day that plays by itself.
pub var attempt = demonstration()

// The game that the next day begins from. With nothing saved, it's the one that this tab last
// played.
pub live morning: Career = @saved.value.career else @attempt.morning

live has_starved = @attempt.today.belly.is_empty() and @attempt.morning == @morning

// The game that the evening shows, which is `morning` unless the cleaner has starved. That day
// isn't saved, so that it can be tried again, but it's shown until then, or until another tab moves
// on.
pub live progress: Career = if @has_starved { @attempt.evening() } else { @morning }
pub live best_score = @saved.value.best_score
pub live is_save_unreadable = @saved.is_unreadable

// The first screen has a notice of its own.
task report_unreadable_save {
  restart on @is_save_unreadable

  if @is_save_unreadable and @phase != :title { say_save_is_unreadable() }
}

// A tab that was asleep may not have heard that the save it's about to replace can't be read.
fn look_before_saving() {
  was_told = @is_save_unreadable
  @saved.read_again()
  if @is_save_unreadable and not was_told { say_save_is_unreadable() }
}

// This stays until it's dismissed, since the player may be in another tab.
fn say_save_is_unreadable() {
  toasts.show(wording.unreadable_save, kind: :warning, duration: 0s)
}

fn demonstration() -> Attempt {
  Attempt.begin(Career(12), :coral_head) else panic("a new game has a first day")
}

pub fn start_day(venue: Venue) {
  if @saved.value.career is none and @morning.days == 0 {
    start_over(none)
  } else {
    open_station(venue)
  }
}

// The slot goes on holding the last game that this tab could read, if there was one.
pub fn replace_unreadable_save() { start_over(copy @saved.value.career) }

fn open_station(venue: Venue) {
  @attempt = Attempt.begin(@morning, venue) else return show_evening()
  @phase = :playing
}

// `given_up` is the game that was on the screen when the player asked for a new one.
pub fn start_over(given_up: Career?) {
  if save_new_game(given_up) { return open_station(:coral_head) }
  toasts.show("The game moved on in another tab, so no new one was started.")
  show_evening()
}

fn save_new_game(given_up: Career?) -> Bool {
  seed = Random.below(1_000_000)
  look_before_saving()
  @saved.change(it => it.start_game(given_up, seed))
}

pub fn show_evening() { @phase = :evening }

pub fn pause() {
  if @phase == :playing { @phase = :paused }
}

pub fn resume() {
  if @phase == :paused { @phase = :playing }
}

task pause_when_away {
  loop {
    await Window.wait_for(["blur", "visibilitychange"])
    pause()
  }
}

pub fn order(wish: Order) {
  if @phase == :playing { @attempt.order(wish) }
}

// The steps are all the same length, so the game is the same at any frame rate.
task keep_time {
  run while @phase != :evening
  restart on @phase

  var last_frame = await Window.next_frame()
  var owed = 0.0
  loop {
    now = await Window.next_frame()
    owed += min(now - last_frame, longest_frame_ms)
    last_frame = now
    while owed >= step_ms {
      owed -= step_ms
      match @phase {
        :title => demonstrate()
        :playing => play()
        :paused => @attempt.age_last_press()
        :evening => {}
      }
    }
  }
}

fn demonstrate() {
  if @attempt.today.ticks % 55 == 0 and autopilot.next_nip(@attempt.today) is some(place) {
    @attempt.order(:nip_at(place))
  }

  @attempt.step()
  if @attempt.today.is_over() { @attempt = demonstration() }
}

fn play() {
  @attempt.step()
  for cue in @attempt.today.cues {
    if cue.age == 0 { sound.play(cue.event) }
  }

  if not @attempt.today.is_over() { return }
  if not @attempt.today.belly.is_empty() { save_day(copy @attempt) }
  show_evening()
  let_late_nips_pass()
}

// A day ends between two frames, so the next clicks and keys are still meant for the reef.
pub live has_just_ended = let_late_nips_pass.running

action let_late_nips_pass() {
  restart if running

  await sleep(1s)
}

fn save_day(finished: Attempt) {
  proved require finished.today.is_over() and not finished.today.belly.is_empty()

  look_before_saving()
  is_saved = @saved.change(it => it.add_day(finished))
  if not is_saved {
    toasts.show("The game moved on in another tab, so this day doesn't count.")
  }
}
