// Each whirlpool sounds like a drop of water, and smaller ones are higher, so a stroke's eddies
// play a rising tune.
import browser
import ../rules/whirlpool { Whirlpool }
import ./preferences

// The scale is pentatonic, so any eddies that turn together are in harmony. These are in hertz.
const notes = [146.8, 174.6, 196.0, 220.0, 261.6, 293.7, 349.2, 392.0, 440.0, 523.3, 587.3, 698.5]

var audio: AudioContext? = none

// A browser allows sound only after a click or a key press, so each move calls this.
pub fn wake() {
  if @audio is none and preferences.has_sound and window.supports("AudioContext") {
    @audio = AudioContext()
  }
}

pub fn drop(whirlpool: Whirlpool) {
  lowest = (5 - whirlpool.size) * 3
  ring(notes[lowest + (whirlpool.left + 2 * whirlpool.top) % 3], delay: 0.0, seconds: 0.7)
}

pub fn chime() {
  for step, note in [6, 8, 9, 11] {
    ring(notes[note] * 2.0, delay: F64(step) * 0.13, seconds: 1.8)
  }
}

fn ring(frequency: F64, delay: F64 = 0.0, seconds: F64 = 1.0) {
  if not preferences.has_sound { return }
  context = @audio else return
  start = context.current_time + delay

  // The quick slide up to the note is what makes it sound wet.
  tone = OscillatorNode(context, type: :sine)
  tone.frequency.set_value_at_time(frequency * 0.7, start)
  tone.frequency.exponential_ramp_to_value_at_time(frequency, start + 0.05)
  volume = GainNode(context, gain: 0.0)
  volume.gain.set_value_at_time(0.0, start)
  volume.gain.linear_ramp_to_value_at_time(0.11, start + 0.015)
  volume.gain.exponential_ramp_to_value_at_time(0.001, start + seconds)
  tone.connect(volume)
  volume.connect(context.destination)
  tone.start(start)
  tone.stop(start + seconds)
}
