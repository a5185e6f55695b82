// The way that the secret takes through a party, or seems to take to a player who slips.
import ./party { Guest, Party }
import ./slips { Belief, Slip, beliefs }

// The secret's keepers in one round. `passed_to` has it after the round's own whispers, and
// `leaves_with` is someone else only if the player then places a whisper that she held over from
// the round before.
pub data Leg { enters_with: Guest, passed_to: Guest, leaves_with: Guest }

// With no slips, this is the true trail.
pub fn trail(party: Party, slips: [Slip]) -> List<Leg> {
  believed = beliefs(party, slips)
  List.filled_by(party.rounds.size, round => {
    enters_with = believed[round].keeper
    slip = slips.first_where(slip => slip.round == round)
    passed_to = Belief { keeper: enters_with }.after(party.rounds[round], slip).keeper
    Leg { enters_with, passed_to, leaves_with: believed[round + 1].keeper }
  })
}

// Everyone on a trail, in order.
pub fn keepers_on(legs: [Leg]) -> List<Guest> {
  var keepers = List<Guest>()
  for leg in legs {
    for keeper in [leg.enters_with, leg.passed_to, leg.leaves_with] {
      if keepers.last() != keeper { keepers.push(keeper) }
    }
  }

  keepers
}
