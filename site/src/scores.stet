// How a player has done at each occasion.
import json { Json }
import ./occasions { Occasion }

pub data Score { played: u32 = 0, won: u32 = 0 } where won <= played
Score is Json

// The keys are the occasions' names.
pub data Scores { by_occasion: Map<Text, Score> = Map() }
Scores is Json

pub fn Scores.at(self, occasion: Occasion) -> Score {
  @by_occasion.get(occasion.name) else Score {}
}

pub fn Scores.record(edit self, occasion: Occasion, is_won: Bool) {
  // One more party is counted, unless the count is full, and no other occasion's score changes.
  claim if old @at(occasion).played < u32.max_value() {
    @at(occasion).played == old @at(occasion).played + 1
      and @at(occasion).won == old @at(occasion).won + (if is_won { 1 } else { 0 })
  }

  claim every other: Occasion { other == occasion or @at(other) == (old self).at(other) }

  before = @at(occasion)
  played = before.played.checked_add(1) else return
  @by_occasion[occasion.name] = Score {
    played,
    won: if is_won { before.won + 1 } else { before.won },
  }
}

// The easiest occasion that hasn't been won, or the last of them if they all have.
pub fn Scores.next_to_win(self) -> Occasion {
  Occasion.all.first_where(occasion => @at(occasion).won == 0) else :morning
}
