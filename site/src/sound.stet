// Plays notes, unless the player has turned the sound off.
import browser
import storage
import ./notes { Note }

const middle_c = 261.63

live choice = storage.slot("muted", false, shows_notice: false)
pub live is_muted = @choice.value
pub live has_failed_to_save = @choice.has_failed

var audio: AudioContext? = none

pub fn toggle() { @choice.set(not @is_muted) }

// A browser allows sound only after a click or a key press, so call this from one.
pub action wake() {
  skip if running

  if @audio is none and window.supports("AudioContext") { @audio = AudioContext() }
  context = @audio else return

  // If the browser refuses, the game is played in silence.
  await context.resume() catch _ { return }
}

pub fn play(notes: [Note]) {
  context = @audio else return
  if @is_muted { return }
  for note in notes { play_note(context, note) }
}

fn frequency(pitch: F64) -> F64 { middle_c * (pitch / 12.0).exp2() }

fn play_note(context: AudioContext, note: Note) {
  start = context.current_time + note.delay
  end = start + note.length
  wave: OscillatorType = match note.voice {
    :soft => :sine
    :bright => :triangle
    :harsh => :sawtooth
  }

  tone = OscillatorNode(context, type: wave)
  tone.frequency.set_value_at_time(frequency(note.from), start)
  tone.frequency.exponential_ramp_to_value_at_time(frequency(note.to), end)

  // A note that began at full volume would click.
  volume = GainNode(context, gain: 0)
  volume.gain.set_value_at_time(0, start)
  volume.gain.linear_ramp_to_value_at_time(note.volume, start + 0.01)
  volume.gain.exponential_ramp_to_value_at_time(0.002, end)
  tone.connect(volume)
  volume.connect(context.destination)
  tone.start(start)
  tone.stop(end)
}
