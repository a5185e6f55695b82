// Time at a party is counted in bars of the waltz, from the start of the first round. A round lasts
// three bars, with one for each act.
import math { pi }

pub type Act = approaching | whispering | parting

const bars_per_round = 3
const half_bars_per_round = 2 * bars_per_round
const beats_per_bar = 3.0

// `progress` goes from 0 to 1 during the act.
pub data Cue { round: Int, act: Act, progress: F64 }

pub fn start_of(round: Int) -> F64 { F64(round) * F64(bars_per_round) }

pub fn Cue.time(self) -> F64 { start_of(@round) + F64(Int(@act)) + @progress }

// Returns none before the first round, and once the last is over.
pub fn cue_at(time: F64, round_count: Int) -> Cue? {
  if not (0.0 <= time < start_of(round_count)) { return none }
  bar = try time.floor().to_int()
  Cue {
    round: bar / bars_per_round,
    act: Act.all[bar % bars_per_round],
    progress: time - time.floor(),
  }
}

// The secret and the points both move on halfway through an act. This counts the rounds that have
// got that far.
fn rounds_past_middle_of(act: Act, time: F64, round_count: Size) -> Int {
  half_bars = (time * 2.0).floor().to_int_clamped(0, round_count * half_bars_per_round)
  middle_of_act = 2 * Int(act) + 1
  if half_bars < middle_of_act { 0 } else { (half_bars - middle_of_act) / half_bars_per_round + 1 }
}

// How many rounds' whispers have been heard. The secret changes hands halfway through one.
pub fn rounds_heard(time: F64, round_count: Size) -> Int {
  claim 0 <= result <= round_count

  rounds_past_middle_of(:whispering, time, round_count)
}

// A round's points run from halfway through its speakers' approach to halfway through the next's.
pub fn round_for_point(time: F64, round_count: Size) -> Int? {
  claim if result is some(round) {
    0 <= round < round_count and round <= rounds_heard(time, round_count) <= round + 1
  }

  begun = rounds_past_middle_of(:approaching, time, round_count)
  if begun == 0 { none } else { begun - 1 }
}

pub fn bars_in(milliseconds: F64, beats_a_minute: F64) -> F64 {
  milliseconds / 60_000.0 * beats_a_minute / beats_per_bar
}

pub fn beat_at(time: F64) -> Int {
  (time * beats_per_bar).floor().to_int() else panic("the clock has run away")
}

// Goes from 0 to 1 with a gentle start and stop.
pub fn eased(share: F64) -> F64 { (1.0 - (pi * share.clamp(0.0, 1.0)).cos()) / 2.0 }

expect [-2.0, 0.49, 0.5, 3.49, 3.5, 6.0].map(time => round_for_point(time, 2))
  == [none, none, some(0), some(0), some(1), some(1)]

expect [-2.0, 1.49, 1.5, 4.49, 4.5, 6.0].map(time => rounds_heard(time, 2)) == [0, 0, 1, 1, 2, 2]
