// Finds the fewest slips that would explain an answer, and the points that were made on the way.
//
// It goes through the party a round at a time, and keeps the shortest account of how a player could
// come to each belief. There are only a few hundred beliefs at most, however long the party is.
import ./party { Guest, Party }
import ./points { Points }
import ./retelling {
  beliefs_follow_the_retelling, explains, fit, have_happened, can_fit, so_far_follows_beliefs,
}
import ./slips { Belief, Misreading, Slip, belief_after, if_early, no_slip_no_mistake, slip_in }

// Returns no slips if the answer and the points are right, and none if no slips would explain them.
pub fn explain(party: Party, answer: Guest, points: Points = Points()) -> List<Slip>? {
  // Whatever is blamed does fit the points, and lead to the answer.
  claim if result is some(blamed) { explains(party, blamed, points, answer) }

  // If anything explains them then something is blamed, and nothing shorter would do.
  claim every slips: List<Slip> {
    if explains(party, slips, points, answer) {
      result is some(blamed) and blamed.size <= slips.size
    }
  }

  // A player who was right throughout is never blamed, and a wrong answer is never let off.
  claim (result is some(blamed) and blamed.is_empty())
    == (answer == party.last_keeper() and fit(party, [], points, party.rounds.size))

  // The slips are in the order of their rounds, and no two share one.
  claim if result is some(blamed) { is_in_order(blamed) }

  proof no_slip_no_mistake(party, party.rounds.size)
  prove every slips: List<Slip> {
    explains(party, slips, points, answer)
      == is_account_of(Belief { keeper: answer }, slips, party, points, party.rounds.size)
  } by {
    if have_happened(party, slips) {
      beliefs_follow_the_retelling(party, slips, party.rounds.size)
      meeting_is_fitting(party, slips, points, party.rounds.size)
    }
  }

  shortest_accounts(party, points, party.rounds.size).get(Belief { keeper: answer })
}

// The first round whose point can't be fitted along with those before it, or none if all can be.
pub fn first_misfit(party: Party, points: Points) -> Int? {
  claim if result is some(round) {
    0 <= round < party.rounds.size
      and points.has(round)
      and can_fit(party, points, round)
      and not can_fit(party, points, round + 1)
  } else {
    can_fit(party, points, party.rounds.size)
  }

  // Before the first round there are no points to fit, so no slips are needed.
  prove have_happened(party, []) and fit(party, [], points, 0)
  for round in 0..party.rounds.size {
    if points.has(round) and not has_account(party, points, round + 1) { return round }
  }

  none
}

fn has_account(party: Party, points: Points, rounds_over: Int) -> Bool {
  require 0 <= rounds_over <= party.rounds.size
  claim result == can_fit(party, points, rounds_over)

  prove every slips: List<Slip> {
    if have_happened(party, slips) {
      meets_points(slips, party, points, rounds_over) == fit(party, slips, points, rounds_over)
    }
  } by {
    if have_happened(party, slips) { meeting_is_fitting(party, slips, points, rounds_over) }
  }

  not shortest_accounts(party, points, rounds_over).is_empty()
}

// Slips, and the belief that they lead to.
data Account { slips: List<Slip>, belief: Belief }

type Shortest = Map<Belief, List<Slip>>

fn shortest_accounts(party: Party, points: Points, rounds_over: Int) -> Shortest {
  require 0 <= rounds_over <= party.rounds.size
  claim every belief, slips in result {
    is_account_of(belief, slips, party, points, rounds_over) and is_in_order(slips)
  }

  claim every slips: List<Slip> {
    if is_in_the_running(slips, party, points, rounds_over) {
      is_matched(result, belief_after(party, slips, rounds_over), begun_before(slips, rounds_over))
    }
  }

  if rounds_over == 0 {
    return keep_shortest([Account { slips: [], belief: Belief { keeper: party.first_keeper } }])
  }

  round = rounds_over - 1
  earlier = shortest_accounts(party, points, round)

  // Accounts with no early slip go first, so that early ones never decide a tie between them.
  choices = early_choices(party, rounds_over)
  var accounts = List<Account>()
  for index, early in choices {
    invariant every account in accounts {
      is_account_of(account.belief, account.slips, party, points, rounds_over)
        and is_in_order(account.slips)
    }

    invariant every done in choices[..index] {
      every belief, best in earlier {
        is_carried_on(accounts, belief, best.size, party, points, round, done)
      }
    }

    accounts.append(carry_all_on(earlier, party, points, round, early))
  }

  shortest = keep_shortest(accounts)
  prove every slips: List<Slip> {
    if is_in_the_running(slips, party, points, rounds_over) {
      is_matched(
        shortest,
        belief_after(party, slips, rounds_over),
        begun_before(slips, rounds_over),
      )
    }
  } by {
    if is_in_the_running(slips, party, points, rounds_over)
        and earlier.get(belief_after(party, slips, round)) is some(best) {
      keeps_up_with(party, points, slips, round, accounts, best.size)
    }
  }

  shortest
}

fn carry_all_on(
  earlier: Shortest,
  party: Party,
  points: Points,
  round: Int,
  early: Slip?,
) -> List<Account> {
  require 0 <= round < party.rounds.size
  proved require is_early_choice(early, party, round + 1)
  proved require every belief, slips in earlier {
    is_account_of(belief, slips, party, points, round) and is_in_order(slips)
  }

  claim every next in result {
    is_account_of(next.belief, next.slips, party, points, round + 1) and is_in_order(next.slips)
  }

  claim every belief, slips in earlier {
    is_carried_on(result, belief, slips.size, party, points, round, early)
  }

  var accounts = List<Account>()
  for belief, slips in earlier {
    accounts.append(carry_on(Account { slips, belief }, party, points, round, early))
  }

  accounts
}

// Takes an account through one more round, in every reading of it that fits its point. `early` is
// the next round's slip, if its whisper is placed before this round.
fn carry_on(
  account: Account,
  party: Party,
  points: Points,
  round: Int,
  early: Slip?,
) -> List<Account> {
  require 0 <= round < party.rounds.size
  proved require is_account_of(account.belief, account.slips, party, points, round)
  proved require is_in_order(account.slips)
  proved require is_early_choice(early, party, round + 1)
  claim every next in result { is_in_order(next.slips) }
  claim every next in result {
    is_account_of(next.belief, next.slips, party, points, round + 1)
  }

  claim is_carried_on(result, account.belief, account.slips.size, party, points, round, early)

  readings(account.belief, party, round)
    .filter(slip => meets_point(account.belief, slip, party, points, round))
    .map(slip => extended(account, party, points, round, slip, early))
}

// Each slip that a player with this belief could still make in a round, and before those, none.
fn readings(belief: Belief, party: Party, round: Int) -> List<Slip?> {
  require 0 <= round < party.rounds.size
  claim every slip: Slip? { result.has(slip) == is_reading(slip, belief, party, round) }

  // This round has had its one slip.
  if belief.foreseen is not none { return [none] }
  slips = possible_slips(party, round).filter(slip => slip.misreading != :early)
  [none] + slips.map(slip => some(slip))
}

// A point is made before the next round is seen, so none of that round's whispers is taken early.
fn meets_point(belief: Belief, slip: Slip?, party: Party, points: Points, round: Int) -> Bool {
  require 0 <= round < party.rounds.size

  guest = points.get(round) else return true
  belief.after(party.rounds[round], slip, none).keeper == guest
}

fn extended(
  account: Account,
  party: Party,
  points: Points,
  round: Int,
  slip: Slip?,
  early: Slip?,
) -> Account {
  require 0 <= round < party.rounds.size
  proved require is_account_of(account.belief, account.slips, party, points, round)
  proved require is_in_order(account.slips)
  proved require is_early_choice(early, party, round + 1)
  proved require is_reading(slip, account.belief, party, round)
  proved require meets_point(account.belief, slip, party, points, round)
  claim is_in_order(result.slips)
    and is_account_of(result.belief, result.slips, party, points, round + 1)
  claim result.belief == account.belief.after(party.rounds[round], slip, early)
  claim result.slips.size == account.slips.size + count_of(slip) + count_of(early)

  var slips = account.slips
  if slip is some(made) {
    proof later_slips_wait(party, points, slips, made, round)
    slips.push(made)
  }

  if early is some(made) {
    proof later_slips_wait(party, points, slips, made, round)
    slips.push(made)
  }

  Account { slips, belief: account.belief.after(party.rounds[round], slip, early) }
}

// Each whisper of a round that could be taken early, and before those, none.
fn early_choices(party: Party, round: Int) -> List<Slip?> {
  require 0 <= round <= party.rounds.size
  claim every early: Slip? { result.has(early) == is_early_choice(early, party, round) }

  if round == party.rounds.size { return [none] }
  early = possible_slips(party, round).filter(slip => slip.misreading == :early)
  [none] + early.map(slip => some(slip))
}

fn possible_slips(party: Party, round: Int) -> List<Slip> {
  require 0 <= round < party.rounds.size
  claim every slip: Slip {
    result.has(slip) == (slip.round == round and slip.is_possible_at(party))
  }

  slips = party.rounds[round].whispers.flat_map(whisper => Misreading.all.map(misreading => Slip {
    round,
    whisper,
    misreading,
  }))

  prove every slip: Slip {
    slips.has(slip) == (slip.round == round and party.rounds[round].whispers.has(slip.whisper))
  }

  slips.filter(slip => slip.is_possible_at(party))
}

fn keep_shortest(accounts: [Account]) -> Shortest {
  claim every belief, slips in result { accounts.has(Account { slips, belief }) }
  claim every account in accounts { is_matched(result, account.belief, account.slips.size) }

  var shortest = Shortest()
  for account in accounts {
    if shortest.get(account.belief) is some(best) and not is_likelier(account.slips, best) {
      continue
    }

    shortest[account.belief] = account.slips
  }

  shortest
}

// Of two accounts that are as short, this prefers the one with fewer muddles over the order, which
// are harder to picture, and then the one in which the player was right for longer.
fn is_likelier(one: [Slip], other: [Slip]) -> Bool {
  if one.size != other.size { return one.size < other.size }
  for muddle in [Misreading.early, :late] {
    (in_one, in_other) = (times_made(muddle, one), times_made(muddle, other))
    if in_one != in_other { return in_one < in_other }
  }

  (one.first()?.round else 0) > (other.first()?.round else 0)
}

fn times_made(misreading: Misreading, slips: [Slip]) -> Int {
  slips.count(slip => slip.misreading == misreading)
}

// The rest of this file is only for the proofs.

pub spec fn is_in_order(slips: [Slip]) -> Bool {
  every later in 0..slips.size {
    every earlier in 0..later { slips[earlier].round < slips[later].round }
  }
}

// An early slip begins a round before its own.
spec fn has_begun(slip: Slip, rounds_over: Int) -> Bool {
  slip.round < rounds_over or (slip.round == rounds_over and slip.misreading == :early)
}

spec fn is_early_choice(early: Slip?, party: Party, round: Int) -> Bool {
  slip = early else return true
  slip.round == round and slip.misreading == :early and slip.is_possible_at(party)
}

// Whether a player who comes to a round with this belief can still read it with this slip, or none.
spec fn is_reading(reading: Slip?, belief: Belief, party: Party, round: Int) -> Bool {
  slip = reading else return true
  belief.foreseen is none
    and slip.round == round
    and slip.misreading != :early
    and slip.is_possible_at(party)
}

spec fn count_of(slip: Slip?) -> Int {
  if slip is none { 0 } else { 1 }
}

spec fn meets_points(slips: [Slip], party: Party, points: Points, rounds_over: Int) -> Bool {
  rounds_over <= party.rounds.size
    and (every round in 0..rounds_over {
      meets_point(belief_after(party, slips, round), slip_in(slips, round), party, points, round)
    })
}

spec fn is_in_the_running(slips: [Slip], party: Party, points: Points, rounds_over: Int) -> Bool {
  slips.all(slip => slip.is_possible_at(party)) and meets_points(slips, party, points, rounds_over)
}

spec fn is_account_of(
  belief: Belief,
  slips: [Slip],
  party: Party,
  points: Points,
  rounds_over: Int,
) -> Bool {
  0 <= rounds_over <= party.rounds.size
    and slips.all(slip => slip.is_possible_at(party) and has_begun(slip, rounds_over))
    and belief_after(party, slips, rounds_over) == belief
    and meets_points(slips, party, points, rounds_over)
}

// Whether there's an account of this belief with no more than `size` slips.
spec fn is_matched(shortest: Shortest, belief: Belief, size: Int) -> Bool {
  shortest.get(belief) is some(best) and best.size <= size
}

spec fn is_among(accounts: [Account], belief: Belief, size: Int) -> Bool {
  any account in accounts { account.belief == belief and account.slips.size <= size }
}

// Whether the accounts cover each reading of a round that fits its point, for a player who came to
// it with this belief after `size` slips.
spec fn is_carried_on(
  accounts: [Account],
  belief: Belief,
  size: Int,
  party: Party,
  points: Points,
  round: Int,
  early: Slip?,
) -> Bool {
  0 <= round < party.rounds.size
    and (every slip: Slip? {
      if is_reading(slip, belief, party, round)
          and meets_point(belief, slip, party, points, round) {
        is_among(
          accounts,
          belief.after(party.rounds[round], slip, early),
          size + count_of(early) + count_of(slip),
        )
      }
    })
}

spec fn made_before(slips: [Slip], round: Int) -> Int { slips.count(slip => slip.round < round) }

spec fn begun_before(slips: [Slip], round: Int) -> Int {
  made_before(slips, round) + count_of(if_early(slip_in(slips, round)))
}

// Accounts that were as short as a player's slips before a round are still as short after it.
proof fn keeps_up_with(
  party: Party,
  points: Points,
  slips: [Slip],
  round: Int,
  accounts: [Account],
  size: Int,
) {
  require 0 <= round < party.rounds.size and is_in_the_running(slips, party, points, round + 1)
  require 0 <= size <= begun_before(slips, round)
  require is_carried_on(
    accounts,
    belief_after(party, slips, round),
    size,
    party,
    points,
    round,
    if_early(slip_in(slips, round + 1)),
  )

  claim is_among(accounts, belief_after(party, slips, round + 1), begun_before(slips, round + 1))
}

// A slip changes nothing that the player believed before she made it.
proof fn later_slips_wait(
  party: Party,
  points: Points,
  slips: [Slip],
  later: Slip,
  rounds_over: Int,
) {
  require not has_begun(later, rounds_over)
  claim meets_points(slips + [later], party, points, rounds_over)
    == meets_points(slips, party, points, rounds_over)
  claim belief_after(party, slips + [later], rounds_over) == belief_after(party, slips, rounds_over)

  if rounds_over > 0 {
    later_slips_wait(party, points, slips, later, rounds_over - 1)
  }
}

// Checking each point against the belief that its round began with is checking that the slips fit.
proof fn meeting_is_fitting(party: Party, slips: [Slip], points: Points, rounds_over: Int) {
  require 0 <= rounds_over <= party.rounds.size and have_happened(party, slips)
  claim meets_points(slips, party, points, rounds_over) == fit(party, slips, points, rounds_over)

  if rounds_over > 0 {
    meeting_is_fitting(party, slips, points, rounds_over - 1)
    so_far_follows_beliefs(party, slips, rounds_over - 1)
  }
}
