// The game's few sounds, which are all made of plain tones.
import browser
import ../rules/town { Move }
import ./saves

// A browser allows sound only after a click or a key press, so this is made for the first note.
var audio: AudioContext? = none

// A drop rises in pitch as the tank fills, and a release rings the tram's bell twice.
pub fn announce(move: Move, buckets: Int) {
  pitch = 380.0 + 70.0 * F64(buckets)
  match move {
    :fill(_) => tone(pitch, 0.16, glide: 2.2)
    :drain(_) => tone(pitch * 1.5, 0.16, glide: 0.5)
    :release(_) => {
      for delay in [0.0, 0.17] {
        tone(1318.5, 0.8, delay: delay)
        tone(3120.0, 0.2, delay: delay)
      }
    }
  }
}

pub fn refuse() { tone(140.0, 0.18, glide: 0.7) }

pub fn celebrate() {
  for i, pitch in [523.25, 659.25, 784.0, 1046.5] { tone(pitch, 1.2, delay: F64(i) * 0.16) }
}

// The pitch is multiplied by `glide` over the length of the note.
fn tone(pitch: F64, seconds: F64, delay: F64 = 0.0, glide: F64 = 1.0) {
  if saves.is_muted { return }
  if @audio is none and window.supports("AudioContext") { @audio = AudioContext() }
  context = @audio else return
  start = context.current_time + delay

  note = OscillatorNode(context)
  note.frequency.set_value_at_time(pitch, start)
  note.frequency.exponential_ramp_to_value_at_time(pitch * glide, start + seconds)
  volume = GainNode(context)
  volume.gain.set_value_at_time(0.07, start)
  volume.gain.exponential_ramp_to_value_at_time(0.001, start + seconds)

  note.connect(volume)
  volume.connect(context.destination)
  note.start(start)
  note.stop(start + seconds)
}
