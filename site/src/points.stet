// Whom a player said she was following, round by round.
import ./party { Guest, Party }

// The guest who was last pointed at in each round that has a point.
pub type Points = Map<Int, Guest>

// A point is made by a guest's initial, or by a click or a tap where she stands.
pub type Way = by_name | by_place

// A point that's left out is recalled until the player answers, and is never judged.
pub data Pointing { round: Int, guest: Guest, way: Way, is_left_out: Bool }

// The first round after which the guest who was pointed at didn't have the secret.
pub fn first_wrong(points: Points, party: Party) -> Int? {
  claim if result is some(round) {
    0 <= round < party.rounds.size
      and points.get(round) is some(guest)
      and guest != party.keeper_after(round + 1)
  }

  claim every round in 0..(result else party.rounds.size) {
    if points.get(round) is some(guest) { guest == party.keeper_after(round + 1) }
  }

  for round in 0..party.rounds.size {
    if points.get(round) is some(guest) and guest != party.keeper_after(round + 1) { return round }
  }

  none
}
