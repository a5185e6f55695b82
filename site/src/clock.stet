// The clock that moves a party along. Its times are in bars.
import ./band
import ./scrolling
import ./session
import ./timing { bars_in, beat_at, cue_at, start_of }

// The music plays for two bars before the first round, while the secret fades from sight.
pub const opening = -2.0

// The page opens in the middle of the example's first whisper, so that there's something to see.
const example_opening = 1.2

// A frame that takes longer than this slows the party down, so that a stall can't skip a whisper.
const longest_frame_ms = 250.0

pub var time = if session.game.phase is :example { example_opening } else { opening }
var stop_time = start_of(session.round_count)

pub var is_running =
  session.game.phase is :example and not Window.matches_media("(prefers-reduced-motion: reduce)")

pub live cue = cue_at(@time, session.round_count)

pub fn rewind() {
  @time = opening
  pause()
}

pub fn play(from: F64, to: F64) {
  @time = from
  @stop_time = to
  carry_on()
}

pub fn play_to_end(from: F64) { play(from, start_of(session.round_count)) }

// Whatever sets the guests moving goes through here, so that no whisper happens out of sight.
pub fn carry_on() {
  @is_running = true
  scrolling.show_room()
}

pub fn pause() { @is_running = false }

task keep_time {
  run while @is_running

  var last_frame = await Window.next_frame()
  while @time < @stop_time {
    now = await Window.next_frame()
    advance(bars_in(min(now - last_frame, longest_frame_ms), session.game.occasion.tempo))
    last_frame = now
  }

  session.stop_music()
  pause()
}

// The band takes its beat from this clock, so it keeps step with the guests and stops when they do.
fn advance(bars: F64) {
  last_beat = beat_at(@time)
  @time = min(@time + bars, @stop_time)
  is_new_beat = beat_at(@time) != last_beat and @time < @stop_time
  if is_new_beat and session.game.phase is :dancing { band.play_beat(beat_at(@time)) }
}

// Someone who comes back from another tab should have a moment to find her place.
task pause_when_hidden {
  loop {
    await Window.wait_for(["visibilitychange"])
    if not Window.is_visible() and session.game.phase is :dancing { pause() }
  }
}
