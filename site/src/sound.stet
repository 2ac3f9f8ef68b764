// The game's sounds, which are all made of sliding tones.
import browser
import storage
import ./play/shift { Event }

live muting = storage.slot("cleaning-station-muted", false)

pub live is_muted = @muting.value

// A browser allows sound only after a click or a key press, so this is made for the first note.
var audio: AudioContext? = none

pub fn toggle() { @muting.set(not @is_muted) }

pub fn play(event: Event) {
  if @is_muted { return }
  match event {
    :ate(:parasite) => slide(520.0, 1040.0, 0.1)
    :ate(:slime) => slide(420.0, 140.0, 0.35, wave: :triangle)
    :missed => slide(240.0, 200.0, 0.05)
    :called => slide(330.0, 495.0, 0.25)
    :snapped => slide(130.0, 45.0, 0.3, wave: :sawtooth)
    :finished => for i, pitch in [659.0, 784.0, 1047.0] {
      slide(pitch, pitch, 0.5, delay: 0.09 * F64(i + 1))
    }
    :refilled => slide(220.0, 440.0, 0.5, wave: :triangle)
    :judged(impression) => if impression < 0 { slide(196.0, 165.0, 0.45, delay: 0.15) }
  }
}

// The pitches are in hertz, and the times are in seconds.
fn slide(from: F64, to: F64, length: F64, wave: OscillatorType = :sine, delay: F64 = 0.0) {
  if @audio is none and window.supports("AudioContext") { @audio = AudioContext() }
  context = @audio else return
  start = context.current_time + delay
  tone = OscillatorNode(context, type: wave)
  tone.frequency.set_value_at_time(from, start)
  tone.frequency.exponential_ramp_to_value_at_time(to, start + length)
  volume = GainNode(context)
  volume.gain.set_value_at_time(0.1, start)
  volume.gain.exponential_ramp_to_value_at_time(0.001, start + length)
  tone.connect(volume)
  volume.connect(context.destination)
  tone.start(start)
  tone.stop(start + length)
}
