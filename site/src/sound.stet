// A click for the lamp's switch, and a music box that plays as the dancer appears.
import ./preferences
import ./speaker { Speaker }

// Each note has the beat that it falls on, and its pitch in semitones above middle C.
const waltz: List<(F64, F64)> = [
  (0.0, 0.0),
  (0.0, 16.0),
  (1.0, 19.0),
  (2.0, 24.0),
  (3.0, 2.0),
  (3.0, 23.0),
  (4.0, 21.0),
  (4.5, 19.0),
  (5.0, 17.0),
  (6.0, 4.0),
  (6.0, 19.0),
  (7.0, 24.0),
  (8.0, 26.0),
]

const last_chord: List<F64> = [0.0, 16.0, 19.0, 28.0]

// The tune is stretched over the glide, within limits, so that it tends to end as the lamp stops.
pub fn play_waltz(seconds: F64) {
  beat = (seconds / 9.0).clamp(0.16, 0.5)
  for (at, pitch) in waltz { pluck(pitch, at * beat, 1.4) }
  for pitch in last_chord { pluck(pitch, 9.0 * beat, 2.6) }
}

pub fn click_switch() {
  pluck(-17.0, 0.0, 0.16)
  pluck(31.0, 0.0, 0.03)
}

pub fn hush() { Speaker.hush() }

// The sound may be turned off in any tab, while this one has notes still to come.
task keep_quiet {
  run while not preferences.has_sound

  hush()
}

fn pluck(pitch: F64, delay: F64, ring: F64) {
  claim before Speaker.play { preferences.has_sound }

  if not preferences.has_sound { return }
  Speaker.play(pitch, delay, ring)
}
