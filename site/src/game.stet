// The state of the game, and the clock that moves it on.
import widgets/toasts
import ./play/attempt { Attempt }
import ./play/autopilot
import ./play/career { Career }
import ./play/wrasse { Order }
import ./rules/tide { ticks_per_second }
import ./rules/venue { Venue }
import ./saving
import ./sound

const step_ms = 1000.0 / F64(ticks_per_second)

// A frame that comes later than this doesn't move the game on any further.
const longest_frame_ms = 250.0

pub type Phase = title | playing | paused | evening

pub var phase = Phase.title

// Behind the title, this is a day that plays by itself.
pub var attempt = demonstration()

// The game that the next day begins from. With nothing saved, it's the one that this tab last ran.
pub live morning: Career = saving.career else @attempt.morning

live has_starved = @attempt.today.belly.is_empty() and @attempt.morning == @morning

// The game that the evening shows, which is `morning` unless the cleaner has starved. That day is
// never saved, but it's shown until it's tried again, or until another tab moves the game on.
pub live progress: Career = if @has_starved { @attempt.evening() } else { @morning }

fn demonstration() -> Attempt {
  Attempt.begin(Career(12), :coral_head) else panic("a new game has a first day")
}

// The first screen either goes on with the saved game or opens the station on day 1.
pub live can_continue = @progress.days > 0 and not saving.is_unreadable

pub fn open_station() {
  if saving.is_unreadable { start_over(copy saving.career) } else { start_day(:coral_head) }
}

pub fn start_day(venue: Venue) {
  // A game is saved as it starts, so this one is the title's demonstration, or has been erased.
  // Either way, day 1 calls for a new game, with a seed of its own.
  is_unsaved_first_day = saving.career is none and @morning.days == 0
  if is_unsaved_first_day { start_over(none) } else { begin_attempt(venue) }
}

// `given_up` is the game that was on the screen when the player asked for a new one.
pub fn start_over(given_up: Career?) {
  if saving.start_game(given_up) { return begin_attempt(:coral_head) }
  toasts.show("The game moved on in another tab, so no new one was started.")
  show_evening()
}

fn begin_attempt(venue: Venue) {
  @attempt = Attempt.begin(@morning, venue) else return show_evening()
  @phase = :playing
}

pub fn show_evening() { @phase = :evening }

pub fn pause() {
  if @phase == :playing { @phase = :paused }
}

pub fn resume() {
  if @phase == :paused { @phase = :playing }
}

task pause_when_away {
  loop {
    await Window.wait_for(["blur", "visibilitychange"])
    pause()
  }
}

pub fn order(wish: Order) {
  if @phase == :playing { @attempt.order(wish) }
}

// The steps are all the same length, so the game is the same at any frame rate.
task keep_time {
  run while @phase != :evening
  restart on @phase

  var last_frame = await Window.next_frame()
  var owed = 0.0
  loop {
    now = await Window.next_frame()
    owed += min(now - last_frame, longest_frame_ms)
    last_frame = now
    while owed >= step_ms {
      owed -= step_ms
      match @phase {
        :title => demonstrate()
        :playing => play()
        :paused => @attempt.age_last_press()
        :evening => {}
      }
    }
  }
}

fn demonstrate() {
  if @attempt.today.ticks % 55 == 0 and autopilot.next_nip(@attempt.today) is some(place) {
    @attempt.order(:nip_at(place))
  }

  @attempt.step()
  if @attempt.today.is_over() { @attempt = demonstration() }
}

fn play() {
  @attempt.step()
  for cue in @attempt.today.cues {
    if cue.age == 0 { sound.play(cue.event) }
  }

  if not @attempt.today.is_over() { return }
  if not @attempt.today.belly.is_empty() and not saving.add_day(copy @attempt) {
    toasts.show("The game moved on in another tab, so this day doesn't count.")
  }

  show_evening()
  let_late_nips_pass()
}

// A day ends between two frames, so the next clicks and keys are still meant for the reef.
pub live has_just_ended = let_late_nips_pass.running

action let_late_nips_pass() {
  restart if running

  await sleep(1s)
}
