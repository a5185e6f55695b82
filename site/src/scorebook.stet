// The scores that this browser has saved.
import storage
import ./game { Game }
import ./scores { Scores }

live saved_scores = storage.slot("scores", Scores {})
pub live scores = @saved_scores.value

// Another tab can answer the same party at any time, so this is only settled by the answer.
var was_answer_scored = false

// Whether the game in hand is at a party that had been answered before it.
pub fn is_repeat(game: Game) -> Bool {
  if game.phase is :over(_) { return not @was_answer_scored }
  @scores.has_answered(game.occasion, game.seed)
}

pub fn record(game: Game) {
  (occasion, seed, is_won) = (game.occasion, game.seed, game.is_won())
  @was_answer_scored = @saved_scores.change(it => it.record(occasion, seed, is_won))
}
