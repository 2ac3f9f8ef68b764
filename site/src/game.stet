// The state of the game, and the clock that moves it on.
import storage
import widgets/toasts
import ./play/attempt { Attempt }
import ./play/autopilot
import ./play/career { Career }
import ./play/save { Save }
import ./play/wrasse { Order }
import ./rules/tide { ticks_per_second }
import ./sound

const step_ms = 1000.0 / F64(ticks_per_second)

// A frame that comes later than this doesn't move the game on any further.
const longest_frame_ms = 250.0

pub type Phase = title | playing | paused | evening

live saved = storage.slot("cleaning-station", Save())

pub var phase = Phase.title

// Behind the title, this is a day that plays by itself.
pub var attempt = demonstration()

// A day on which the cleaner starved is shown but isn't saved, so that it can be tried again.
var fatal_day: Career? = none

pub live progress: Career = @fatal_day else @saved.value.career else @attempt.morning
pub live best_score = @saved.value.best_score

fn demonstration() -> Attempt {
  Attempt.begin(Career(12)) else panic("a new game has a first day")
}

pub fn start_day() {
  if @saved.value.career is none { start_over() } else { open_station() }
}

fn open_station() {
  @fatal_day = none
  @attempt = Attempt.begin(@progress) else return show_evening()
  @phase = :playing
}

pub fn start_over() {
  if save_new_game() { return open_station() }
  toasts.show("The game moved on in another tab, so no new one was started.")
  @fatal_day = none
  show_evening()
}

fn save_new_game() -> Bool {
  (known, seed) = (copy @saved.value.career, Random.below(1_000_000))
  @saved.change(it => it.start_game(known, seed))
}

pub fn show_evening() { @phase = :evening }

pub fn pause() {
  if @phase == :playing { @phase = :paused }
}

pub fn resume() {
  if @phase == :paused { @phase = :playing }
}

task pause_when_away {
  loop {
    await Window.wait_for(["blur", "visibilitychange"])
    pause()
  }
}

pub fn order(wish: Order) {
  if @phase == :playing { @attempt.order(wish) }
}

// The steps are all the same length, so the game is the same at any frame rate.
task keep_time {
  run while @phase is :title | :playing
  restart on @phase

  var last_frame = await Window.next_frame()
  var owed = 0.0
  loop {
    now = await Window.next_frame()
    owed += min(now - last_frame, longest_frame_ms)
    last_frame = now
    while owed >= step_ms {
      owed -= step_ms
      if @phase == :title { demonstrate() } else if @phase == :playing { play() }
    }
  }
}

fn demonstrate() {
  if @attempt.today.ticks % 55 == 0 and autopilot.next_nip(@attempt.today) is some(place) {
    @attempt.order(:nip_at(place))
  }

  @attempt.step()
  if @attempt.today.is_over() { @attempt = demonstration() }
}

fn play() {
  @attempt.step()
  for cue in @attempt.today.cues {
    if cue.age == 0 { sound.play(cue.event) }
  }

  if not @attempt.today.is_over() { return }
  if @attempt.today.belly.is_empty() {
    @fatal_day = @attempt.evening()
  } else {
    save_day(copy @attempt)
  }

  show_evening()
}

fn save_day(finished: Attempt) {
  proved require finished.today.is_over() and not finished.today.belly.is_empty()

  is_saved = @saved.change(it => it.add_day(finished))
  if not is_saved {
    toasts.show("The game moved on in another tab, so this day doesn't count.")
  }
}
