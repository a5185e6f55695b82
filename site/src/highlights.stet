// Which rounds to replay, so that the player sees what her verdict is about.
import ./game { Game }

// The first and last rounds to replay so that every slip is seen. A whisper that was placed too
// late only makes sense beside the round that came after it, and one too early beside the round
// before.
pub fn rounds_with_slips(game: Game) -> (Int, Int)? {
  claim (result is none) == game.slips().is_empty()
  claim if result is some((first, last)) { 0 <= first <= last < game.party.rounds.size }

  // Nothing that's blamed is left out.
  claim if result is some((first, last)) {
    every slip in game.slips() {
      first <= slip.round <= last
        and (slip.misreading != :late or slip.round < last)
        and (slip.misreading != :early or slip.round > first)
    }
  }

  // The replay starts with a slip, and goes on no longer than it has to.
  claim if result is some((first, last)) {
    game.slips()
        .any(slip => slip.round == first or (slip.misreading == :early and slip.round - 1 == first))
      and game.slips()
        .any(slip => slip.round == last or (slip.misreading == :late and slip.round + 1 == last))
  }

  slips = game.slips()
  first = try slips.first()
  last = try slips.last()
  (
    if first.misreading == :early { first.round - 1 } else { first.round },
    if last.misreading == :late { last.round + 1 } else { last.round },
  )
}

// The first and last rounds to replay for a point that no slips fit.
pub fn rounds_to_misfit(game: Game) -> (Int, Int)? {
  claim if game.phase is :over(outcome) and outcome.verdict is :misfit(round, _) {
    result is some((first, last))
      and 0 <= first <= last < game.party.rounds.size
      and last == round
      and (first == 0 or (first < last and outcome.points.has(first)))
      and (every between in first + 1..last { not outcome.points.has(between) })
  } else {
    result is none
  }

  outcome = try game.outcome()
  :misfit(last, _) = outcome.verdict else return none
  for earlier in reverse 0..last {
    if outcome.points.has(earlier) { return (earlier, last) }
  }

  (0, last)
}
