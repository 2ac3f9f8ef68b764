// Turns the pointer and the held keys into orders for the wrasse.
import widgets/shortcuts { Command }
import ./game
import ./play/reef { Vector, at }
import ./sound

pub type Action = pause | mute

pub const commands: List<Command<Action>> = [
  Command { id: Action.pause, label: "Pause or resume", keys: "p" },
  Command { id: Action.mute, label: "Turn the sound off or on", keys: "m" },
]

var listener = shortcuts.Listener()
var held_keys = Set<Text>()

// A key that's let go in a dialog or in another window is never reported.
task release_keys {
  restart on game.phase

  @held_keys = Set<Text>()
  steer()
}

pub fn point(event: PointerEvent) { game.order(:follow(place_of(event))) }

pub fn press(event: PointerEvent) {
  if event.button == 0 { game.order(:nip_at(place_of(event))) }
}

fn place_of(event: PointerEvent) -> Vector { at(event.x, event.y) * (reef.width / event.width) }

// Keys go by their position, so that WASD is in the same place on any keyboard.
table direction_of(code: Str) -> Vector? {
  "ArrowLeft" or "KeyA"  => at(-1.0, 0.0)
  "ArrowRight" or "KeyD" => at(1.0, 0.0)
  "ArrowUp" or "KeyW"    => at(0.0, -1.0)
  "ArrowDown" or "KeyS"  => at(0.0, 1.0)
  else                   => none
}

fn run(action: Action) {
  match action {
    :pause => if game.phase == :paused { game.resume() } else { game.pause() }
    :mute => sound.toggle()
  }
}

pub fn key_down(event: KeyEvent) {
  if not event.repeat and @listener.press(event, commands) is some(chosen) { return run(chosen) }
  is_for_the_reef = game.phase == :playing or game.has_just_ended
  if not is_for_the_reef or event.ctrl or event.meta or event.alt { return }
  if event.key == " " {
    event.prevent_default()
    if not event.repeat { game.order(:nip) }
  } else if direction_of(event.code) is not none {
    event.prevent_default()
    @held_keys.add(event.code)
    steer()
  }
}

pub fn key_up(event: KeyEvent) {
  if @held_keys.swap_remove(event.code) { steer() }
}

fn steer() {
  var total = at(0.0, 0.0)
  for code in @held_keys { total += direction_of(code) else continue }
  game.order(:head(total))
}
