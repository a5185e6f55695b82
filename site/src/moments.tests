// When things happen at a party. This is worked out from the tempo, and not by the page's own
// clock, which runs a frame behind.
//
// The music starts with two bars. Each round then has a bar for each act, and a bar has three
// beats.
import ./occasions { Occasion }
import ./timing { Act }

fn bars(occasion: Occasion, hundredths: Int) -> Duration {
  1m * 3 * hundredths / 100 / (occasion.tempo.to_int() else panic("it has no tempo"))
}

pub fn round_length(occasion: Occasion) -> Duration { bars(occasion, 300) }

pub fn music_length(occasion: Occasion) -> Duration {
  bars(occasion, 200 + 300 * occasion.round_count)
}

// From the start of the music until some way through an act. Rounds are counted from 1, as they are
// on the page.
pub fn time_until(occasion: Occasion, round: Int, act: Act, percent: Int) -> Duration {
  bars(occasion, 200) + replay_time_until(occasion, round, act, percent)
}

// A replay has no opening bars.
pub fn replay_time_until(occasion: Occasion, round: Int, act: Act, percent: Int) -> Duration {
  bars(occasion, 300 * (round - 1) + 100 * Int(act) + percent)
}

// By now the round's whispers have been heard, so a point at anyone stands for it.
pub fn time_until_heard(occasion: Occasion, round: Int) -> Duration {
  time_until(occasion, round: round, act: :whispering, percent: 85)
}

// The rules go by bars, and count rounds from 0. At this time a round's guests are parting.
pub fn after_whispers(round: Int) -> F64 { F64(round) * 3.0 + 2.5 }

expect time_until(:garden, round: 2, act: :whispering, percent: 50) == 7800ms
expect music_length(:garden) == 24s
