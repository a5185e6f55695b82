// Makes sound with Web Audio. It's behind a port so that a test can listen to the band.
import browser
import ./waltz { Note, Part }

pub port Speakers {
  switch_on()
  pluck(note: Note, delay_seconds: F64)
}

pub data WebAudio {}

pub WebAudio is Speakers {
  fn switch_on(self) { open_audio() }
  fn pluck(self, note: Note, delay_seconds: F64) { play_tone(note, delay_seconds) }
}

var audio: AudioContext? = none

fn open_audio() {
  if @audio is none and window.supports("AudioContext") { @audio = AudioContext() }
}

// How loud a part is, and for how many seconds it rings.
table voice_of(part: Part) -> (F64, F64) {
  :bass    => (0.28, 0.7)
  :harmony => (0.06, 0.3)
  :melody  => (0.12, 1.1)
}

fn play_tone(note: Note, delay_seconds: F64) {
  context = @audio else return
  (loudness, seconds) = voice_of(note.part)
  start = context.current_time + delay_seconds
  tone = OscillatorNode(context, frequency: note.frequency(), type: :triangle)
  volume = GainNode(context, gain: 0.0)
  volume.gain.set_value_at_time(0.0, start)
  volume.gain.linear_ramp_to_value_at_time(loudness, start + 0.01)
  volume.gain.exponential_ramp_to_value_at_time(0.001, start + seconds)
  tone.connect(volume)
  volume.connect(context.destination)
  tone.start(start)
  tone.stop(start + seconds)
}
