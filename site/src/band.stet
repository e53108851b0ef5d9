// The studio band, which plays a few notes as some scenes begin.
import browser
import storage
import ./rules/course { Scene }

const middle_c = 261.63
const beat_seconds = 0.16

live muted = storage.slot("muted", false)

pub live is_muted = @muted.value

// A browser allows sound only after a click or a key press, so this is made for the first note.
var audio: AudioContext? = none

pub fn toggle_mute() { @muted.set(not @is_muted) }

// Each note is a number of semitones above middle C.
fn tune(scene: Scene) -> List<Int> {
  if scene.is_waiting() { return [3, 2, 1, 0] }
  match scene {
    :titles => [7, 12, 16, 19, 16, 21, 19, 16, 14, 16, 12]
    :reveal(_, _) => [19, 24]
    :serve(_) => [12, 16, 19, 24]
    :credits => [21, 19, 16, 12, 14, 11, 12]
    else => []
  }
}

pub fn play_in(scene: Scene) {
  // After a reload there has been no click yet, and notes would pile up until one came.
  if @is_muted or not navigator.user_activation.has_been_active { return }
  if @audio is none and window.supports("AudioContext") { @audio = AudioContext() }
  context = @audio else return
  for beat, semitones in tune(scene) {
    play_note(
      context,
      middle_c * 2.0.pow(F64(semitones) / 12.0),
      context.current_time + F64(beat) * beat_seconds,
    )
  }
}

fn play_note(context: AudioContext, frequency: F64, start: F64) {
  tone = OscillatorNode(context, frequency: frequency, type: :triangle)
  volume = GainNode(context)
  volume.gain.set_value_at_time(0.12, start)
  volume.gain.exponential_ramp_to_value_at_time(0.001, start + 0.6)
  tone.connect(volume)
  volume.connect(context.destination)
  tone.start(start)
  tone.stop(start + 0.6)
}
