// Finds the fewest slips that would explain an answer.
//
// It goes through the party a round at a time, and keeps the shortest account of how a player could
// come to each belief. There are only a few dozen beliefs, however long the party is.
import ./party { Guest, Party }
import ./retelling { beliefs_follow_the_retelling, have_happened, leads_to }
import ./slips { Belief, Misreading, Slip, belief_after, no_slip_no_mistake, slip_in }

// Returns no slips for the right answer, and none if no slips at all would explain it.
pub fn explain(party: Party, answer: Guest) -> List<Slip>? {
  // Whatever is blamed does lead to the answer.
  claim if result is some(blamed) { leads_to(party, blamed, answer) }

  // If anything explains the answer then something is blamed, and nothing shorter would do.
  claim every slips: List<Slip> {
    if leads_to(party, slips, answer) { result is some(blamed) and blamed.size <= slips.size }
  }

  // A right answer is never blamed on anything, and a wrong one is never let off.
  claim (result is some(blamed) and blamed.is_empty()) == (answer == party.last_keeper())

  // The slips are in the order of their rounds, and no two share one.
  claim if result is some(blamed) { is_in_order(blamed) }

  proof no_slip_no_mistake(party, party.rounds.size)
  prove every slips: List<Slip> {
    leads_to(party, slips, answer)
      == is_account_of(Belief { keeper: answer }, slips, party, party.rounds.size)
  } by {
    if have_happened(party, slips) {
      beliefs_follow_the_retelling(party, slips, party.rounds.size)
    }
  }

  shortest_accounts(party, party.rounds.size).get(Belief { keeper: answer })
}

// Slips, and the belief that they lead to.
data Account { slips: List<Slip>, belief: Belief }

type Shortest = Map<Belief, List<Slip>>

fn shortest_accounts(party: Party, rounds_over: Int) -> Shortest {
  require 0 <= rounds_over <= party.rounds.size
  claim every belief, slips in result {
    is_account_of(belief, slips, party, rounds_over) and is_in_order(slips)
  }

  claim every slips: List<Slip> {
    if slips.all(slip => slip.is_possible_at(party)) {
      is_matched(result, belief_after(party, slips, rounds_over), made_before(slips, rounds_over))
    }
  }

  if rounds_over == 0 {
    return keep_shortest([Account { slips: [], belief: Belief { keeper: party.first_keeper } }])
  }

  round = rounds_over - 1
  earlier = shortest_accounts(party, round)
  var accounts = List<Account>()
  for belief, slips in earlier {
    invariant every account in accounts {
      is_account_of(account.belief, account.slips, party, rounds_over)
        and is_in_order(account.slips)
    }

    invariant every done, best in earlier {
      _rest.has(done) or is_carried_on(accounts, done, best.size, party, round)
    }

    accounts.append(carry_on(Account { slips, belief }, party, round))
  }

  shortest = keep_shortest(accounts)
  prove every slips: List<Slip> {
    if slips.all(slip => slip.is_possible_at(party)) {
      is_matched(shortest, belief_after(party, slips, rounds_over), made_before(slips, rounds_over))
    }
  } by {
    counts_each_round(slips, round)
  }

  shortest
}

// Takes an account through one more round, in every way that the round could be read.
fn carry_on(account: Account, party: Party, round: Int) -> List<Account> {
  require 0 <= round < party.rounds.size
  proved require is_account_of(account.belief, account.slips, party, round)
  proved require is_in_order(account.slips)
  claim every next in result { is_in_order(next.slips) }
  claim every next in result { is_account_of(next.belief, next.slips, party, round + 1) }
  claim is_carried_on(result, account.belief, account.slips.size, party, round)

  happening = party.rounds[round]
  prove every slip in possible_slips(party, round) {
    belief_after(party, account.slips + [slip], round + 1) == account.belief.after(happening, slip)
  } by {
    later_slips_wait(party, account.slips, slip, round)
  }

  slipping = possible_slips(party, round).map(slip => Account {
    slips: account.slips + [slip],
    belief: account.belief.after(happening, slip),
  })

  [Account { ..account, belief: account.belief.after(happening, none) }] + slipping
}

fn possible_slips(party: Party, round: Int) -> List<Slip> {
  require 0 <= round < party.rounds.size
  claim every slip: Slip {
    result.has(slip) == (slip.round == round and slip.is_possible_at(party))
  }

  party.rounds[round].whispers.flat_map(whisper => Misreading.all.map(misreading => Slip {
    round,
    whisper,
    misreading,
  }))
}

fn keep_shortest(accounts: [Account]) -> Shortest {
  claim every belief, slips in result { accounts.has(Account { slips, belief }) }
  claim every account in accounts { is_matched(result, account.belief, account.slips.size) }

  var shortest = Shortest()
  for account in accounts {
    if shortest.get(account.belief) is some(best) and not is_likelier(account.slips, best) {
      continue
    }

    shortest[account.belief] = account.slips
  }

  shortest
}

// Of two accounts that are as short, this prefers the one with fewer muddles over the order, which
// are harder to picture, and then the one in which the player was right for longer.
fn is_likelier(one: [Slip], other: [Slip]) -> Bool {
  if one.size != other.size { return one.size < other.size }
  if late_count(one) != late_count(other) { return late_count(one) < late_count(other) }
  (one.first()?.round else 0) > (other.first()?.round else 0)
}

fn late_count(slips: [Slip]) -> Int { slips.count(slip => slip.misreading == :late) }

// The rest of this file is only for the proofs.

pub spec fn is_in_order(slips: [Slip]) -> Bool {
  every later in 0..slips.size {
    every earlier in 0..later { slips[earlier].round < slips[later].round }
  }
}

spec fn is_account_of(belief: Belief, slips: [Slip], party: Party, rounds_over: Int) -> Bool {
  0 <= rounds_over <= party.rounds.size
    and slips.all(slip => slip.is_possible_at(party) and slip.round < rounds_over)
    and belief_after(party, slips, rounds_over) == belief
}

// Whether there's an account of this belief with no more than `size` slips.
spec fn is_matched(shortest: Shortest, belief: Belief, size: Int) -> Bool {
  shortest.get(belief) is some(best) and best.size <= size
}

spec fn is_among(accounts: [Account], belief: Belief, size: Int) -> Bool {
  any account in accounts { account.belief == belief and account.slips.size <= size }
}

// Whether the accounts cover each way of reading a round, for a player who came to it with this
// belief after `size` slips.
spec fn is_carried_on(
  accounts: [Account],
  belief: Belief,
  size: Int,
  party: Party,
  round: Int,
) -> Bool {
  0 <= round < party.rounds.size
    and is_among(accounts, belief.after(party.rounds[round], none), size)
    and (every slip: Slip {
      if slip.round == round and slip.is_possible_at(party) {
        is_among(accounts, belief.after(party.rounds[round], slip), size + 1)
      }
    })
}

spec fn made_before(slips: [Slip], round: Int) -> Int { slips.count(slip => slip.round < round) }

proof fn counts_each_round(slips: [Slip], round: Int) {
  claim made_before(slips, round + 1)
    >= made_before(slips, round) + (if slip_in(slips, round) is none { 0 } else { 1 })

  if not slips.is_empty() { counts_each_round(slips[1..], round) }
}

// A slip changes nothing that the player believed before she made it.
proof fn later_slips_wait(party: Party, slips: [Slip], later: Slip, rounds_over: Int) {
  require rounds_over <= later.round
  claim belief_after(party, slips + [later], rounds_over) == belief_after(party, slips, rounds_over)

  if rounds_over > 0 { later_slips_wait(party, slips, later, rounds_over - 1) }
}
