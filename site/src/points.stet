// Pointing, by which a player says whom she's following as the party goes on.
import ./party { Guest, Party }
import ./timing { round_for_point, rounds_heard }

// A point is made by a guest's initial, or by a click or a tap where she stands.
pub type Way = by_name | by_place

// A point that's left out is recalled until the player answers, but has no part in the verdict.
pub data Point { round: Int, guest: Guest, way: Way, is_left_out: Bool }

// The guest of the point that stands, in each round that has one.
pub type Points = Map<Int, Guest>

// What pointing at a guest means at this time. It's none before the first round's points begin.
pub fn point_at(party: Party, time: F64, guest: Guest, way: Way) -> Point? {
  spec heard = rounds_heard(time, party.rounds.size)

  claim result?.round == round_for_point(time, party.rounds.size)
  claim if result is some(point) { point.guest == guest and point.way == way }

  // Until a whisper is half over, a point at its speaker could mean before it or after it.
  claim if result is some(point) {
    point.is_left_out
      == (point.round == heard
        and (any whisper in party.rounds[point.round].whispers { whisper.speaker == guest }))
  }

  // Pointing at whoever has the secret at that moment never makes a wrong point.
  claim if result is some(point) and guest == party.keeper_after(heard) {
    point.is_left_out or guest == party.keeper_after(point.round + 1)
  }

  round = try round_for_point(time, party.rounds.size)
  is_left_out = rounds_heard(time, party.rounds.size) == round
    and party.rounds[round].whispers.any(whisper => whisper.speaker == guest)
  Point { round, guest, way, is_left_out }
}

// What's kept of one game's points: those that stand for the verdict, and the latest for the
// reminder.
pub type Pointing {
  pub readonly final_round: Int,
  pub readonly standing: Points,
  pub readonly latest: Point?,
}
  // The final round has the answer in place of a point.
  claim every round, _ in @standing { 0 <= round < @final_round }
  // The latest point stands, is left out or is in the final round, and no later round has one.
  claim if @latest is some(latest) {
    @standing.get(latest.round) == latest.guest
      or latest.is_left_out
      or latest.round == @final_round
  }
  claim every round, _ in @standing { @latest is some(latest) and round <= latest.round }

pub fn Pointing.new(party: Party) -> Pointing {
  Pointing { final_round: party.rounds.size - 1, standing: Points(), latest: none }
}

pub fn Pointing.after(take self, point: Point) -> Pointing {
  proved require 0 <= point.round <= @final_round

  // The last point in a round stands unless it's left out, and no other round's is touched.
  claim every round: Int {
    result.standing.get(round)
      == if round == point.round and round < @final_round and not point.is_left_out {
        some(point.guest)
      } else {
        (old @standing).get(round)
      }
  }

  // A press counts for the moment at which it came down, so it can arrive after a later point.
  claim result.latest
    == if point.round >= (old @latest?.round else 0) { some(point) } else { old @latest }

  if not point.is_left_out and point.round < @final_round { @standing[point.round] = point.guest }
  if point.round >= (@latest?.round else 0) { @latest = point }
  self
}

// A point that stands, beside the guest who had the secret after its round.
pub type JudgedPoint {
  pub readonly round: Int,
  pub readonly guest: Guest,
  pub readonly keeper: Guest,
}

pub fn JudgedPoint.new(party: Party, round: Int, guest: Guest) -> JudgedPoint {
  require 0 <= round < party.rounds.size
  claim result.round == round and result.guest == guest
  claim result.keeper == party.keeper_after(round + 1)
  claim result.is_right() == (guest == party.keeper_after(round + 1))

  JudgedPoint { round, guest, keeper: party.keeper_after(round + 1) }
}

pub fn JudgedPoint.is_right(self) -> Bool { @guest == @keeper }

pub fn point_in(round: Int, points: Points, party: Party) -> JudgedPoint? {
  require 0 <= round < party.rounds.size

  JudgedPoint(party, round, try points.get(round))
}

// The first point at a guest who didn't have the secret after its round.
pub fn first_wrong(points: Points, party: Party) -> JudgedPoint? {
  claim if result is some(point) {
    0 <= point.round < party.rounds.size
      and points.get(point.round) == point.guest
      and point.keeper == party.keeper_after(point.round + 1)
      and point.guest != point.keeper
  }

  claim every round in 0..(result?.round else party.rounds.size) {
    if points.get(round) is some(guest) { guest == party.keeper_after(round + 1) }
  }

  for round in 0..party.rounds.size {
    if point_in(round, points, party) is some(point) and not point.is_right() { return point }
  }

  none
}
