// A music box, which plays a few notes when something good happens.
import browser
import storage

// Notes are semitones above the C that's an octave over middle C. `gap` is in seconds.
pub table Tune | notes: [Int]                     | gap: F64 {
  crumb        | [7, 12]                          | 0.09
  birth        | [0, 4, 7, 12, 16]                | 0.32
  lullaby      | [4, 4, 7, 4, 7, 12, 11, 9, 9, 7] | 0.3
}

const c_frequency = 523.25

live saved_choice = storage.slot("is_muted", false)
pub live is_muted = @saved_choice.value

// A browser allows sound only after a click or a key press, so this is made for the first note.
var audio: AudioContext? = none

pub fn toggle() {
  @saved_choice.set(not @is_muted)

  // Closing the context silences a tune that's still playing.
  if @audio.take() is some(context) { close(context) }
}

action close(context: AudioContext) {
  overlap if running

  await context.close()
}

pub fn play(tune: Tune) {
  if @is_muted or not window.supports("AudioContext") { return }
  if @audio is none { @audio = AudioContext() }
  context = @audio else return
  for i, note in tune.notes {
    pluck(context, note, context.current_time + F64(i) * tune.gap)
  }
}

fn pluck(context: AudioContext, note: Int, start: F64) {
  tone = OscillatorNode(context, frequency: c_frequency * (F64(note) / 12.0).exp2(), type: :sine)
  volume = GainNode(context, gain: 0.0)
  volume.gain.set_value_at_time(0.0, start)
  volume.gain.linear_ramp_to_value_at_time(0.1, start + 0.01)
  volume.gain.exponential_ramp_to_value_at_time(0.001, start + 1.2)
  tone.connect(volume)
  volume.connect(context.destination)
  tone.start(start)
  tone.stop(start + 1.2)
}
