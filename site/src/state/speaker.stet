// The browser's sound, behind a port so that tests can listen.
import browser

pub port Speaker {
  // Rings a bell `semitones` above middle C, after `delay` seconds.
  ring(semitones: Int, delay: F64)
}

pub data WebAudio {}

pub WebAudio is Speaker {
  fn ring(self, semitones: Int, delay: F64) { play(261.63 * (F64(semitones) / 12.0).exp2(), delay) }
}

// A browser allows sound only after a click or a key press, so this is made for the first note.
var audio: AudioContext? = none

fn play(frequency: F64, delay: F64) {
  if @audio is none and window.supports("AudioContext") { @audio = AudioContext() }
  context = @audio else return
  start = context.current_time + delay
  tone = OscillatorNode(context, frequency: frequency, type: :triangle)
  volume = GainNode(context)
  volume.gain.set_value_at_time(0.0, start)
  volume.gain.linear_ramp_to_value_at_time(0.12, start + 0.01)
  volume.gain.exponential_ramp_to_value_at_time(0.001, start + 0.9)
  tone.connect(volume)
  volume.connect(context.destination)
  tone.start(start)
  tone.stop(start + 0.9)
}
