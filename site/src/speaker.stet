// The page's only way to make a sound. It's a port so that a test can listen.
import browser

pub port Speaker {
  // `pitch` is in semitones above middle C, and the others are in seconds.
  play(pitch: F64, delay: F64, ring: F64)

  // Cuts off every note, including those that are still to come.
  hush()
}

// A browser allows sound only after a click or a key press, so this is made for the first note.
var audio: AudioContext? = none

pub data WebAudio {}

pub WebAudio is Speaker {
  fn play(self, pitch: F64, delay: F64, ring: F64) {
    if not window.supports("AudioContext") { return }
    context = speaker.audio else AudioContext()
    speaker.audio = context
    start = context.current_time + delay
    tone = OscillatorNode(context, frequency: 261.63 * (pitch / 12.0).exp2(), type: :triangle)
    volume = GainNode(context, gain: 0.0)
    volume.gain.set_value_at_time(0.0, start)
    volume.gain.linear_ramp_to_value_at_time(0.1, start + 0.005)
    volume.gain.exponential_ramp_to_value_at_time(0.0005, start + ring)
    tone.connect(volume)
    volume.connect(context.destination)
    tone.start(start)
    tone.stop(start + ring)
  }

  fn hush(self) { close_audio() }
}

action close_audio() {
  overlap if running

  context = @audio.take() else return
  await context.close() catch _ { return }
}
