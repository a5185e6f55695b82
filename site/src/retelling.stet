// What it means to misread a party, for the claims to be judged by. The party is retold as one list
// of whispers, in the order that the player took them in, and the secret is followed down the list.
//
// The definitions call none of the code that they check, and mustn't be merged with it.
import ./party { Guest, Party, Round, Whisper }
import ./points { Points }
import ./slips { Belief, Slip, belief_after, if_early }

// Whether these slips leave a player sure of this answer when the music stops. They have to be
// about whispers that happened. The last round has no next one for a whisper to be placed after,
// and the first has no earlier one for it to be placed before.
pub spec fn leads_to(party: Party, slips: [Slip], answer: Guest) -> Bool {
  have_happened(party, slips)
    and placed_late(made_in(slips, party.rounds.size - 1)).is_empty()
    and supposed_keeper(party, slips, party.rounds.size) == answer
}

// Whether these slips fit every point that was made in the first rounds.
pub spec fn fit(party: Party, slips: [Slip], points: Points, rounds_over: Int) -> Bool {
  every round in 0..rounds_over {
    if points.get(round) is some(guest) { keeper_so_far(party, slips, round) == guest }
  }
}

pub spec fn can_fit(party: Party, points: Points, rounds_over: Int) -> Bool {
  any slips: List<Slip> {
    have_happened(party, slips) and fit(party, slips, points, rounds_over)
  }
}

// Where the rounds up to this one leave the secret, if they're misread by their own slips alone.
pub spec fn keeper_so_far(party: Party, slips: [Slip], round: Int) -> Guest {
  supposed_keeper(party, slips.filter(slip => slip.round <= round), round + 1)
}

// Whether these slips account for all that the player said.
pub spec fn explains(party: Party, slips: [Slip], points: Points, answer: Guest) -> Bool {
  leads_to(party, slips, answer) and fit(party, slips, points, party.rounds.size)
}

pub spec fn have_happened(party: Party, slips: [Slip]) -> Bool {
  every slip in slips {
    0 <= slip.round < party.rounds.size
      and party.rounds[slip.round].whispers.has(slip.whisper)
      and (slip.misreading != :early or slip.round > 0)
  }
}

pub spec fn supposed_keeper(party: Party, slips: [Slip], rounds_over: Int) -> Guest {
  follow(party.first_keeper, retold(party, slips, rounds_over))
}

// Each keeper passes the secret to the next guest that she whispers to.
spec fn follow(keeper: Guest, whispers: [Whisper]) -> Guest {
  whisper = whispers.first() else return keeper
  follow(if whisper.speaker == keeper { whisper.listener } else { keeper }, whispers[1..])
}

// Between two rounds, a whisper that was placed late comes before one that was placed early.
spec fn retold(party: Party, slips: [Slip], rounds_over: Int) -> [Whisper] {
  if rounds_over <= 0 or rounds_over > party.rounds.size { return [] }
  round = rounds_over - 1
  retold(party, slips, round)
    + placed_early(made_in(slips, round + 1))
    + as_seen(party.rounds[round].whispers, made_in(slips, round))
    + placed_late(made_in(slips, round - 1))
}

// At most one slip counts in a round.
spec fn made_in(slips: [Slip], round: Int) -> Slip? {
  slips.first_where(slip => slip.round == round)
}

spec fn as_seen(whispers: [Whisper], slip: Slip?) -> [Whisper] {
  made = slip else return whispers
  others = whispers.filter(whisper => whisper != made.whisper)
  if made.misreading != :backwards { return others }
  others + [Whisper { speaker: made.whisper.listener, listener: made.whisper.speaker }]
}

spec fn placed_late(slip: Slip?) -> [Whisper] {
  if slip is some(made) and made.misreading == :late { [made.whisper] } else { [] }
}

spec fn placed_early(slip: Slip?) -> [Whisper] {
  if slip is some(made) and made.misreading == :early { [made.whisper] } else { [] }
}

// The beliefs that the code works out a round at a time are those of the retold party.
pub proof fn beliefs_follow_the_retelling(party: Party, slips: [Slip], rounds_over: Int) {
  require 0 <= rounds_over <= party.rounds.size and have_happened(party, slips)
  claim belief_after(party, slips, rounds_over).keeper == supposed_keeper(party, slips, rounds_over)
  claim belief_after(party, slips, rounds_over).overdue
    == placed_late(made_in(slips, rounds_over - 1)).first()
  claim belief_after(party, slips, rounds_over).foreseen == if_early(made_in(slips, rounds_over))

  if rounds_over > 0 {
    round = rounds_over - 1
    earlier = retold(party, slips, round)
    early = placed_early(made_in(slips, round + 1))
    seen = as_seen(party.rounds[round].whispers, made_in(slips, round))
    beliefs_follow_the_retelling(party, slips, round)
    follows_in_turn(party.first_keeper, earlier, early)
    follows_in_turn(party.first_keeper, earlier + early, seen)
    follows_in_turn(
      party.first_keeper,
      earlier + early + seen,
      placed_late(made_in(slips, round - 1)),
    )
    follows_one_round(
      follow(party.first_keeper, earlier + early),
      party.rounds[round],
      made_in(slips, round),
    )
  }
}

// A round's keeper so far is what the code believes after it, if it takes no later whisper early.
pub proof fn so_far_follows_beliefs(party: Party, slips: [Slip], round: Int) {
  require 0 <= round < party.rounds.size and have_happened(party, slips)
  claim keeper_so_far(party, slips, round)
    == belief_after(party, slips, round)
      .after(party.rounds[round], made_in(slips, round), none).keeper

  so_far = slips.filter(slip => slip.round <= round)
  beliefs_follow_the_retelling(party, so_far, round + 1)
  only_earlier_slips_count(party, slips, round, round)
  filter_keeps_the_first(slips, round, round)
}

proof fn only_earlier_slips_count(party: Party, slips: [Slip], last: Int, rounds_over: Int) {
  require rounds_over <= last
  claim belief_after(party, slips.filter(slip => slip.round <= last), rounds_over)
    == belief_after(party, slips, rounds_over)

  if rounds_over > 0 {
    only_earlier_slips_count(party, slips, last, rounds_over - 1)
    filter_keeps_the_first(slips, last, rounds_over - 1)
    filter_keeps_the_first(slips, last, rounds_over)
  }
}

proof fn filter_keeps_the_first(slips: [Slip], last: Int, round: Int) {
  require round <= last
  claim made_in(slips.filter(slip => slip.round <= last), round) == made_in(slips, round)

  if slips.size > 0 { filter_keeps_the_first(slips[1..], last, round) }
}

proof fn follows_one_round(keeper: Guest, round: Round, slip: Slip?) {
  require if slip is some(made) { round.whispers.has(made.whisper) }
  claim Belief { keeper }.after(round, slip, none).keeper
    == follow(keeper, as_seen(round.whispers, slip))

  moves_once(keeper, as_seen(round.whispers, slip))
}

// If no listener goes on to speak, the secret can only be passed once.
proof fn moves_once(keeper: Guest, whispers: [Whisper]) {
  require every one in whispers {
    every other in whispers { one.listener != other.speaker }
  }

  claim follow(keeper, whispers)
    == (whispers.first_where(whisper => whisper.speaker == keeper)?.listener else keeper)

  if whispers.first() is some(whisper) {
    moves_once(if whisper.speaker == keeper { whisper.listener } else { keeper }, whispers[1..])
  }
}

proof fn follows_in_turn(keeper: Guest, earlier: [Whisper], later: [Whisper]) {
  claim follow(keeper, earlier + later) == follow(follow(keeper, earlier), later)

  if earlier.first() is some(whisper) {
    next = if whisper.speaker == keeper { whisper.listener } else { keeper }
    follows_in_turn(next, earlier[1..], later)
  }
}
