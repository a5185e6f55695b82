// The tune. Pitches are MIDI numbers, in which 69 is the A at 440 Hz.

table Chord | bass: Int | upper: (Int, Int) {
  a_minor   | 45        | (60, 64)
  d_minor   | 50        | (62, 65)
  e_major   | 40        | (59, 62)
}

const rest = 0

const bars: List<(Chord, List<Int>)> = [
  (:a_minor, [76, rest, 81]), (:a_minor, [84, 83, 81]),
  (:e_major, [80, rest, 76]), (:e_major, [71, rest, rest]),
  (:e_major, [74, rest, 80]), (:e_major, [83, 81, 80]),
  (:a_minor, [81, rest, 76]), (:a_minor, [72, rest, rest]),
  (:d_minor, [74, 77, 81]), (:d_minor, [86, rest, 81]),
  (:a_minor, [84, 83, 81]), (:a_minor, [76, rest, 72]),
  (:e_major, [71, 74, 77]), (:e_major, [76, rest, 80]),
  (:a_minor, [81, rest, rest]), (:e_major, [rest, 77, 75]),
]

pub type Part = bass | harmony | melody

pub data Note { part: Part, pitch: Int }

// Beats are counted from the start of the first round. Before that, the band only keeps time.
pub fn notes_on(beat: Int) -> List<Note> {
  (chord, tune) = bars[if beat < 0 { 0 } else { beat / 3 % bars.size }]
  count = beat.floor_mod(3)
  var notes: List<Note> = if count == 0 {
    [Note { part: :bass, pitch: chord.bass }]
  } else {
    [Note { part: :harmony, pitch: chord.upper.0 }, Note { part: :harmony, pitch: chord.upper.1 }]
  }

  if beat >= 0 and tune[count] != rest { notes.push(Note { part: :melody, pitch: tune[count] }) }
  notes
}

pub fn Note.frequency(self) -> F64 { 440.0 * (F64(@pitch - 69) / 12.0).exp2() }

expect notes_on(-3).map(note => note.pitch) == [45]
expect notes_on(2).map(note => note.pitch) == [60, 64, 81]
expect notes_on(48) == notes_on(0)
expect Note { part: :melody, pitch: 81 }.frequency() == 880.0
