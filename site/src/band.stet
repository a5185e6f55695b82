// Plays the music, unless the player has asked for silence.
import storage
import ./speakers { Speakers }
import ./waltz { Note }

live saved_muting = storage.slot("muted", false)
pub live is_muted = @saved_muting.value

// A browser only lets sound begin in a click or a key press, so call this from one.
pub fn tune_up() {
  if not @is_muted { Speakers.switch_on() }
}

pub fn mute_or_unmute() {
  @saved_muting.set(not @is_muted)
  tune_up()
}

pub fn play_beat(beat: Int) {
  for note in waltz.notes_on(beat) { pluck(note, 0.0) }
}

// A rising run for a right answer, and a falling one for a wrong one.
pub fn play_verdict(is_right: Bool) {
  pitches: List<Int> = if is_right { [69, 73, 76, 81] } else { [64, 63, 62] }
  for index, pitch in pitches { pluck(Note { part: :melody, pitch }, 0.13 * F64(index)) }
}

fn pluck(note: Note, delay_seconds: F64) {
  if not @is_muted { Speakers.pluck(note, delay_seconds) }
}
