// Starting the music, pausing it, and replaying rounds once the player has answered.
import ./band
import ./clock
import ./highlights { rounds_with_slips }
import ./layout
import ./session
import ./timing { Cue, beat_at, start_of }

pub fn start_music() {
  if session.game.phase is not :waiting { return }
  band.tune_up()
  layout.note_starting_floor()
  session.start_music()
  clock.play_to_end(clock.opening)
  band.play_beat(beat_at(clock.opening))
}

pub fn pause_or_resume() {
  match session.game.phase {
    :dancing | :example | :over(_) if clock.is_running => clock.pause()
    :dancing => clock.carry_on()
    :example | :over(_) => clock.play_to_end(if clock.cue is none { 0.0 } else { clock.time })
    :waiting | :guessing => {}
  }
}

// The replay stops in the last round's whisper, just after the secret has crossed.
pub fn replay(first: Int, last: Int) {
  if session.game.phase is not :over(_) { return }
  clock.play(start_of(first), Cue { round: last, act: :whispering, progress: 0.8 }.time())
}

// From the end of the party, going back leads to the last round and going on leads to the first.
pub fn step_replay(step: Int) {
  from = clock.cue?.round else (if step < 0 { session.round_count } else { -1 })
  if 0 <= from + step < session.round_count { replay(from + step, from + step) }
}

pub fn replay_slips() {
  (first, last) = rounds_with_slips(session.game) else return
  replay(first, last)
}
