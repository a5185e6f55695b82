// Judging an answer: whether it's right, and if not, what it's blamed on.
import ./blame { is_in_order }
import ./party { Guest, Party }
import ./points { Points }
import ./retelling { beliefs_follow_the_retelling, can_fit, explains, leads_to }
import ./slips { Slip, no_slip_no_mistake }

pub type Verdict =
  | right
  | one_slip(Slip)
  | several_slips(List<Slip>)
  // No slips lead to the answer of a player who made no points.
  | unexplained
  // No slips fit this point along with those before it. The answer counts as the final round's.
  | misfit(round: Int, guest: Guest)

pub data Outcome { answer: Guest, points: Points, verdict: Verdict }

pub fn judge(party: Party, answer: Guest, points: Points = Points()) -> Verdict {
  claim is_fair(result, party, points, answer)

  proof no_slip_no_mistake(party, party.rounds.size)
  proof beliefs_follow_the_retelling(party, [], party.rounds.size)
  if answer == party.last_keeper() { return :right }
  match blame.explain(party, answer, points: points) {
    some([slip]) => :one_slip(slip)
    some(slips) => :several_slips(slips)
    none if points.is_empty() => :unexplained
    none => match blame.first_misfit(party, points) {
      some(round) => :misfit(round, points[round])
      none => :misfit(party.rounds.size - 1, answer)
    }
  }
}

pub fn Verdict.slips(self) -> List<Slip> {
  match self {
    :one_slip(slip) => [slip]
    :several_slips(slips) => slips
    :right | :unexplained | :misfit(_, _) => []
  }
}

// The rest of this file is only for the proofs.

// Only the keeper is a right answer, and a mistake is blamed on one whisper only if misreading that
// whisper fits the player's points and leads to her answer.
pub spec fn is_fair(verdict: Verdict, party: Party, points: Points, answer: Guest) -> Bool {
  (verdict == :right) == (answer == party.last_keeper()) and match verdict {
    :right => leads_to(party, [], answer)
    :one_slip(slip) => explains(party, [slip], points, answer) and not leads_to(party, [], answer)
    :several_slips(slips) => explains(party, slips, points, answer)
      and takes_at_least(slips.size, party, points, answer)
      and is_in_order(slips)
    :unexplained => points.is_empty() and is_inexplicable(party, points, answer)
    :misfit(round, guest) => not points.is_empty()
      and is_inexplicable(party, points, answer)
      and is_first_misfit(round, guest, party, points, answer)
  }
}

spec fn takes_at_least(count: Int, party: Party, points: Points, answer: Guest) -> Bool {
  count >= 2
    and (every slips: List<Slip> {
      if explains(party, slips, points, answer) { slips.size >= count }
    })
}

spec fn is_inexplicable(party: Party, points: Points, answer: Guest) -> Bool {
  every slips: List<Slip> { not explains(party, slips, points, answer) }
}

// The answer is only named if all the points can be fitted.
spec fn is_first_misfit(
  round: Int,
  guest: Guest,
  party: Party,
  points: Points,
  answer: Guest,
) -> Bool {
  if can_fit(party, points, party.rounds.size) {
    return round == party.rounds.size - 1 and guest == answer
  }

  0 <= round < party.rounds.size
    and points.get(round) == guest
    and can_fit(party, points, round)
    and not can_fit(party, points, round + 1)
}
