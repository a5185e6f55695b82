// How a player has done at each occasion.
import json { Json }
import ./occasions { Occasion }

// `seeds` has the parties that have been answered. Early scores were saved without them.
pub data Score { played: u32 = 0, won: u32 = 0, seeds: List<u32> = [] } where won <= played
Score is Json

// The keys are the occasions' names.
pub data Scores { by_occasion: Map<Text, Score> = Map() }
Scores is Json

pub fn Scores.at(self, occasion: Occasion) -> Score {
  @by_occasion.get(occasion.name) else Score {}
}

pub fn Scores.has_answered(self, occasion: Occasion, seed: u32) -> Bool {
  @at(occasion).seeds.has(seed)
}

// Only the first answer to a party counts. Returns whether this was it.
pub fn Scores.record(edit self, occasion: Occasion, seed: u32, is_won: Bool) -> Bool {
  // Playing a party again changes nothing.
  claim result == not old @has_answered(occasion, seed)
  claim result or identical(self, old self)

  // This party is remembered from now on. No other is forgotten, or mistaken for it.
  claim every other: Occasion {
    every other_seed: u32 {
      @has_answered(other, other_seed)
        == ((old self).has_answered(other, other_seed)
          or (other == occasion and other_seed == seed))
    }
  }

  // One more party is counted, unless the count is full, and no other occasion's score changes.
  claim if result and old @at(occasion).played < u32.max_value() {
    @at(occasion).played == old @at(occasion).played + 1
      and @at(occasion).won == old @at(occasion).won + (if is_won { 1 } else { 0 })
  }

  claim every other: Occasion { other == occasion or @at(other) == (old self).at(other) }

  if @has_answered(occasion, seed) { return false }
  var score = @at(occasion)
  score.seeds.push(seed)
  if score.played.checked_add(1) is some(played) {
    score = Score { ..score, played, won: if is_won { score.won + 1 } else { score.won } }
  }

  @by_occasion[occasion.name] = score
  true
}

// The easiest occasion that hasn't been won, or the last of them if they all have.
pub fn Scores.next_to_win(self) -> Occasion {
  Occasion.all.first_where(occasion => @at(occasion).won == 0) else :morning
}
