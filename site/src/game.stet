// The state of the game, and the clock that moves it on.
import ./play/shift { Shift }
import ./play/wrasse { Order }
import ./rules/belly { Belly }
import ./rules/chronicle { Chronicle }
import ./rules/tide { ticks_per_second }

const step_ms = 1000.0 / F64(ticks_per_second)

// A frame that comes later than this doesn't move the game on any further.
const longest_frame_ms = 250.0

pub var today = Shift(1, Chronicle(), Belly(), Random.below(1_000_000))

pub fn order(wish: Order) { @today.order(wish) }

// The steps are all the same length, so the game is the same at any frame rate.
task keep_time {
  var last_frame = await Window.next_frame()
  var owed = 0.0
  loop {
    now = await Window.next_frame()
    owed += min(now - last_frame, longest_frame_ms)
    last_frame = now
    while owed >= step_ms {
      owed -= step_ms
      @today.step()
    }
  }
}
