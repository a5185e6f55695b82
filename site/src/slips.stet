// The ways in which a player can misread a whisper, and where she then believes the secret is.
// retelling.stet says what each misreading means, and proves that these beliefs agree with it.
import ./party { Guest, Party, Round, Whisper }

pub type Misreading =
  // She didn't see it.
  | missed
  // She took the listener for the speaker.
  | backwards
  // She got the order wrong, and placed it after the round that followed it.
  | late
  // She got the order wrong, and placed it before the round that came before it.
  | early

pub data Slip { round: Int, whisper: Whisper, misreading: Misreading }

// What a player has in mind between two rounds.
pub data Belief {
  keeper: Guest,
  // A whisper that has happened, but that she'll place after the coming round.
  overdue: Whisper? = none,
  // Her slip in the coming round, if it's a whisper that she has already placed.
  foreseen: Slip? = none,
}

// Who the player thinks has the secret after a round, if she misreads one of its whispers.
fn pass_on_misread(keeper: Guest, round: Round, slip: Slip) -> Guest {
  whisper = slip.whisper
  if not whisper.involves(keeper) { return round.pass_on(keeper) }
  match slip.misreading {
    :missed | :late | :early => keeper
    :backwards => whisper.reversed().pass_on(keeper)
  }
}

// `early` is the next round's slip, if she places its whisper before this round.
pub fn Belief.after(self, round: Round, slip: Slip?, early: Slip?) -> Belief {
  var keeper = early?.whisper.pass_on(@keeper) else @keeper
  keeper = if (@foreseen else slip) is some(made) {
    pass_on_misread(keeper, round, made)
  } else {
    round.pass_on(keeper)
  }

  if @overdue is some(whisper) { keeper = whisper.pass_on(keeper) }
  if slip is some(made) and made.misreading == :late {
    return Belief { keeper, overdue: made.whisper, foreseen: early }
  }

  Belief { keeper, foreseen: early }
}

// A player is taken to make at most one slip in a round.
pub spec fn slip_in(slips: [Slip], round: Int) -> Slip? {
  slips.first_where(slip => slip.round == round)
}

pub fn if_early(slip: Slip?) -> Slip? {
  if slip?.misreading == :early { slip } else { none }
}

// What a player believes if she makes these slips, and follows everything else perfectly.
pub spec fn belief_after(party: Party, slips: [Slip], rounds_over: Int) -> Belief {
  if rounds_over <= 0 or rounds_over > party.rounds.size {
    return Belief { keeper: party.first_keeper }
  }

  round = rounds_over - 1
  belief_after(party, slips, round)
    .after(party.rounds[round], slip_in(slips, round), if_early(slip_in(slips, rounds_over)))
}

// A player who makes no slip is right.
pub proof fn no_slip_no_mistake(party: Party, rounds_over: Int) {
  require 0 <= rounds_over <= party.rounds.size
  claim belief_after(party, [], rounds_over) == Belief { keeper: party.keeper_after(rounds_over) }

  if rounds_over > 0 { no_slip_no_mistake(party, rounds_over - 1) }
}

// What the player believes at the start, and after each round.
pub fn beliefs(party: Party, slips: [Slip]) -> List<Belief> {
  claim result.size == party.rounds.size + 1
  claim every rounds_over, belief in result { belief == belief_after(party, slips, rounds_over) }

  var trail: List<Belief> = [Belief { keeper: party.first_keeper }]
  for index, round in party.rounds {
    slip = slips.first_where(slip => slip.round == index)
    next_slip = slips.first_where(next => next.round == index + 1)
    trail.push(trail[index].after(round, slip, if_early(next_slip)))
  }

  trail
}

// A slip can only be about a whisper that really happened, and the first round has none before it
// for a whisper to be taken early.
pub fn Slip.is_possible_at(self, party: Party) -> Bool {
  0 <= @round < party.rounds.size
    and party.rounds[@round].whispers.has(@whisper)
    and (@misreading != :early or @round > 0)
}
