// The game that's being played, and the clock that moves it along.
import router
import ./band
import ./floor { Floor }
import ./game { Game }
import ./highlights { rounds_with_slips }
import ./links
import ./occasions { Occasion }
import ./party { Guest }
import ./points { Way }
import ./receipts
import ./scorebook
import ./scrolling
import ./slips { beliefs }
import ./timing { Cue, bars_in, beat_at, cue_at, rounds_heard, start_of }

// The music plays for two bars before the first round, while the secret fades from sight.
const opening = -2.0

// The page opens in the middle of the example's first whisper, so that there's something to see.
const example_opening = 1.2

// A frame that takes longer than this slows the party down, so that a stall can't skip a whisper.
const longest_frame_ms = 250.0

pub var game = first_game()

// The game that's waiting while the player looks at the example.
var set_aside: Game? = none

// The floor that suits the window now, and the one that did when the music started.
var fitting_floor = floor_that_fits()
var starting_floor = @fitting_floor

// A change of floor moves everyone at once.
pub live floor = if @game.is_followed_by_place() { @starting_floor } else { @fitting_floor }

// These are in bars.
pub var time = if @game.phase is :example { example_opening } else { opening }
var stop_time = start_of(@game.party.rounds.size)

pub var is_running =
  @game.phase is :example and not Window.matches_media("(prefers-reduced-motion: reduce)")

// The example isn't one of the invitations.
pub live invitation = if @game.phase is :example { none } else { some(@game.occasion) }
pub live round_count = @game.party.rounds.size
pub live cue = cue_at(@time, @round_count)
live staging = @game.staging(@floor)
pub live figures = @staging.figures_at(@time)

live heard = rounds_heard(@time, @round_count)
live believed = beliefs(@game.party, @game.slips())
pub live keeper = @game.party.keeper_after(@heard)

// Once a slip has led the player astray, this is whom she'd have been following.
pub live false_keeper = if @believed[@heard].keeper == @keeper {
  none
} else {
  some(@believed[@heard].keeper)
}

pub live reminder = @game.reminder(not @is_running)

fn new_seed() -> u32 { u32(Random.below(1_000_000_000)) }

fn first_game() -> Game {
  linked = links.linked_game(router.query("party") else "", router.query("seed") else "")
  if linked is some(game) { return game }
  if scorebook.scores.by_occasion.is_empty() {
    Game.example()
  } else {
    Game(scorebook.scores.next_to_win(), new_seed())
  }
}

// Once a linked party is over, a reload shouldn't bring it back.
fn forget_link() {
  if router.query("seed") is not none { router.replace("?") }
}

pub fn go_to(occasion: Occasion) {
  forget_link()
  begin(Game(occasion, new_seed()))
}

// A party that's waiting to start, and would be scored, is what its own invitation is for.
pub fn accept_invitation(occasion: Occasion) {
  in_hand = if @game.phase is :example { @set_aside } else { some(@game) }
  is_kept = in_hand is some(game)
    and game.phase is :waiting
    and game.occasion == occasion
    and not scorebook.scores.has_answered(occasion, game.seed)
  if not is_kept { go_to(occasion) } else if @game.phase is :example { leave_example() }
  scrolling.show_stage()
}

fn begin(take next: Game) {
  @game = next
  @time = opening
  @is_running = false
  receipts.clear()
}

pub fn show_example() {
  @set_aside = @game
  @game = Game.example()
  play(0.0, start_of(@round_count))
}

pub fn leave_example() {
  if @set_aside.take() is some(waiting) {
    begin(waiting)
  } else {
    go_to(scorebook.scores.next_to_win())
  }
}

task show_new_room {
  restart on @game.occasion, @game.seed

  await next_draw()
  scrolling.show_opening()
}

pub fn start_music() {
  if @game.phase is not :waiting { return }
  band.tune_up()
  @starting_floor = @fitting_floor
  @game.start_music()
  play(opening, start_of(@round_count))
  band.play_beat(beat_at(opening))
}

fn play(from: F64, to: F64) {
  @time = from
  @stop_time = to
  carry_on()
}

// Whatever sets the guests moving goes through here, so that no whisper happens out of sight.
fn carry_on() {
  @is_running = true
  scrolling.show_room()
}

pub fn pause() { @is_running = false }

pub fn pause_or_resume() {
  match @game.phase {
    :dancing | :example | :over(_) if @is_running => pause()
    :dancing => carry_on()
    :example | :over(_) => play(if @cue is none { 0.0 } else { @time }, start_of(@round_count))
    :waiting | :guessing => {}
  }
}

// The replay stops in the last round's whisper, just after the secret has crossed.
pub fn replay(first: Int, last: Int) {
  if @game.phase is not :over(_) { return }
  play(start_of(first), Cue { round: last, act: :whispering, progress: 0.8 }.time())
}

// From the end of the party, going back leads to the last round and going on leads to the first.
pub fn step_replay(step: Int) {
  from = @cue?.round else (if step < 0 { @round_count } else { -1 })
  if 0 <= from + step < @round_count { replay(from + step, from + step) }
}

pub fn replay_slips() {
  (first, last) = rounds_with_slips(@game) else return
  replay(first, last)
}

// Returns whether the point was taken.
pub fn point(when: F64, guest: Guest, way: Way) -> Bool { @game.point(when, guest, way: way) }

pub fn answer(guest: Guest) {
  if not @game.answer(guest) { return }
  forget_link()
  scorebook.record(@game)
  band.play_verdict(@game.is_won())
}

task keep_time {
  run while @is_running

  var last_frame = await Window.next_frame()
  while @time < @stop_time {
    now = await Window.next_frame()
    advance(bars_in(min(now - last_frame, longest_frame_ms), @game.occasion.tempo))
    last_frame = now
  }

  @game.stop_music()
  @is_running = false
}

// The band takes its beat from this clock, so it keeps step with the guests and stops when they do.
fn advance(bars: F64) {
  last_beat = beat_at(@time)
  @time = min(@time + bars, @stop_time)
  is_new_beat = beat_at(@time) != last_beat and @time < @stop_time
  if is_new_beat and @game.phase is :dancing { band.play_beat(beat_at(@time)) }
}

// Someone who comes back from another tab should have a moment to find her place.
task pause_when_hidden {
  loop {
    await Window.wait_for(["visibilitychange"])
    if not Window.is_visible() and @game.phase is :dancing { pause() }
  }
}

fn floor_that_fits() -> Floor {
  if Window.matches_media("(max-width: 640px) and (orientation: portrait)") { :tall } else { :wide }
}

// Nobody can watch while her phone is turning, so that pauses the party too.
task follow_window_size {
  loop {
    await Window.wait_for(["resize"])
    if floor_that_fits() == @fitting_floor { continue }
    @fitting_floor = floor_that_fits()
    if @game.phase is :dancing {
      pause()
      scrolling.show_room()
    }
  }
}
