// The way that the secret takes through a party, or seems to take to a player who slips.
import ./party { Guest, Party }
import ./retelling { beliefs_follow_the_retelling, have_happened, supposed_keeper }
import ./slips { Belief, Slip, belief_after, beliefs, no_slip_no_mistake }

// The secret's keepers in one round. The round's own whispers take it from `starts_with` to
// `passed_to`. Those are the first and the last, unless the player takes a whisper from the next
// round early, or places one that she held over from the round before.
pub data Leg { enters_with: Guest, starts_with: Guest, passed_to: Guest, leaves_with: Guest }

// With no slips, this is the true trail.
pub fn trail(party: Party, slips: [Slip]) -> List<Leg> {
  claim result.size == party.rounds.size
  claim if slips.is_empty() {
    every round, leg in result {
      leg.enters_with == party.keeper_after(round)
        and leg.starts_with == leg.enters_with
        and leg.passed_to == party.keeper_after(round + 1)
        and leg.leaves_with == leg.passed_to
    }
  }

  claim if have_happened(party, slips) {
    every round, leg in result {
      leg.enters_with == supposed_keeper(party, slips, round)
        and leg.leaves_with == supposed_keeper(party, slips, round + 1)
    }
  }

  prove every round in 0..=party.rounds.size {
    belief_after(party, [], round) == Belief { keeper: party.keeper_after(round) }
  } by {
    // With no slips, what's believed is the truth.
    no_slip_no_mistake(party, round)
  }

  prove every round in 0..=party.rounds.size {
    if have_happened(party, slips) {
      belief_after(party, slips, round).keeper == supposed_keeper(party, slips, round)
    }
  } by {
    if have_happened(party, slips) { beliefs_follow_the_retelling(party, slips, round) }
  }

  believed = beliefs(party, slips)
  List.filled_by(party.rounds.size, round => {
    enters_with = believed[round].keeper
    slip = slips.first_where(slip => slip.round == round)
    starts_with = believed[round + 1].foreseen?.whisper.pass_on(enters_with) else enters_with
    passed_to = Belief { keeper: starts_with }.after(party.rounds[round], slip, none).keeper
    Leg { enters_with, starts_with, passed_to, leaves_with: believed[round + 1].keeper }
  })
}

// Everyone on a trail, in order.
pub fn keepers_on(legs: [Leg]) -> List<Guest> {
  var keepers = List<Guest>()
  for leg in legs {
    for keeper in [leg.enters_with, leg.starts_with, leg.passed_to, leg.leaves_with] {
      if keepers.last() != keeper { keepers.push(keeper) }
    }
  }

  keepers
}
