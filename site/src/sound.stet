// Plays notes, unless the player has turned them off.
import browser
import storage
import ./tune { Note }

live muted = storage.slot("frost-town-muted", false, area: :device)
pub live is_muted = @muted.value

// A browser allows sound only after a click or a key press, so this is made for the first note.
var audio: AudioContext? = none

pub fn toggle() { @muted.set(not @is_muted) }

pub fn play(notes: [Note]) {
  if @is_muted or not window.supports("AudioContext") { return }
  if @audio is none { @audio = AudioContext() }
  context = @audio else return
  for note in notes {
    start = context.current_time + 0.01 + note.delay
    if note.is_chime {
      // The second tone is the overtone that makes a struck bar sound like glass.
      ring(context, note.hertz, start, loudness: 0.06, seconds: 1.4)
      ring(context, note.hertz * 2.76, start, loudness: 0.012, seconds: 0.4)
    } else {
      ring(context, note.hertz, start, loudness: 0.14, seconds: 0.18)
    }
  }
}

fn ring(context: AudioContext, hertz: F64, start: F64, loudness: F64 = 0.1, seconds: F64 = 1.0) {
  tone = OscillatorNode(context, frequency: hertz, type: :sine)
  volume = GainNode(context, gain: 0.0)
  volume.gain.set_value_at_time(0.0, start)
  volume.gain.linear_ramp_to_value_at_time(loudness, start + 0.006)
  volume.gain.exponential_ramp_to_value_at_time(0.0001, start + seconds)
  tone.connect(volume)
  volume.connect(context.destination)
  tone.start(start)
  tone.stop(start + seconds)
}
