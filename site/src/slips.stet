// The ways in which a player can misread a whisper, and where she then believes the secret is.
import ./party { Guest, Party, Round, Whisper, pass_on }

pub type Misreading =
  // She didn't see it.
  | missed
  // She took the listener for the speaker.
  | backwards
  // She got the order wrong, and placed it after the round that followed it.
  | late

pub data Slip { round: Int, whisper: Whisper, misreading: Misreading }

// What a player has in mind between two rounds.
pub data Belief {
  keeper: Guest,
  // A whisper that has happened, but that she'll place after the coming round.
  overdue: Whisper? = none,
}

fn as_seen(round: Round, slip: Slip?) -> List<Whisper> {
  some(made) = slip else return round.whispers
  others = round.whispers.filter(whisper => whisper != made.whisper)
  match made.misreading {
    :missed | :late => others
    :backwards => others + [made.whisper.reversed()]
  }
}

pub fn Belief.after(self, round: Round, slip: Slip?) -> Belief {
  var keeper = pass_on(@keeper, as_seen(round, slip))
  if @overdue is some(whisper) { keeper = pass_on(keeper, [whisper]) }
  if slip is some(made) and made.misreading == :late {
    return Belief { keeper, overdue: made.whisper }
  }

  Belief { keeper }
}

// A player is taken to make at most one slip in a round.
pub fn slip_in(slips: [Slip], round: Int) -> Slip? {
  slips.first_where(slip => slip.round == round)
}

// What a player believes if she makes these slips, and follows everything else perfectly.
pub fn belief_after(party: Party, slips: [Slip], rounds_over: Int) -> Belief {
  require 0 <= rounds_over <= party.rounds.size

  // A player who makes no slip is right.
  claim if slips.is_empty() { result == Belief { keeper: party.keeper_after(rounds_over) } }

  if rounds_over == 0 { return Belief { keeper: party.first_keeper } }
  round = rounds_over - 1
  belief_after(party, slips, round).after(party.rounds[round], slip_in(slips, round))
}

// A slip can only be about a whisper that really happened.
pub fn Slip.is_possible_at(self, party: Party) -> Bool {
  0 <= @round < party.rounds.size and party.rounds[@round].whispers.has(@whisper)
}

// Whether these slips leave a player sure of this answer when the music stops.
pub fn leads_to(party: Party, slips: [Slip], answer: Guest) -> Bool {
  slips.all(slip => slip.is_possible_at(party))
    and belief_after(party, slips, party.rounds.size) == Belief { keeper: answer }
}
