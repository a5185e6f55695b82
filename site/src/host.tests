import ./blame

test "a party is the size that its occasion promises" (occasion: Occasion, seed: u32) {
  party = arrange(occasion, seed)
  expect party.guest_count == occasion.guest_count
  expect party.rounds.size == occasion.round_count
  expect party.rounds.all(round => round.whispers.size == occasion.at_once)
}

test "the secret moves at least three times, and its keeper is whispered to" (
  occasion: Occasion,
  seed: u32,
) {
  party = arrange(occasion, seed)
  expect party.chain().size >= 4
  var approaches = 0
  for index, round in party.rounds {
    approaches += round.whispers.count(whisper => whisper.listener == party.keeper_after(index))
  }

  expect approaches >= 1
}

test "a seed gives the same party each time, and another seed gives another" {
  expect arrange(:supper, 7) == arrange(:supper, 7)
  expect arrange(:supper, 7) != arrange(:supper, 8)
}

test "naming the first keeper, or whoever was last whispered to, usually loses" {
  parties = List.filled_by(200, seed => arrange(:garden, u32(seed)))
  expect parties.count(party => party.last_keeper() == party.first_keeper) < 70
  expect parties.count(party => party.last_keeper() == party.rounds[5].whispers[0].listener) < 100
}

fn many_parties(occasion: Occasion) -> List<Party> {
  List.filled_by(400, seed => arrange(occasion, u32(seed)))
}

fn usually_loses(parties: [Party], guess: fn(Party) -> Guest) -> Bool {
  parties.count(party => guess(party) == party.last_keeper()) * 2 < parties.size
}

test "at every occasion, a guess that's made from just one whisper usually loses" {
  occasion = each(Occasion.all)
  parties = many_parties(occasion)
  for round in 0..occasion.round_count {
    for place in 0..occasion.at_once {
      expect usually_loses(parties, party => party.rounds[round].whispers[place].listener)
      expect usually_loses(parties, party => party.rounds[round].whispers[place].speaker)
    }
  }
}

// She takes any whisper that the keeper is in for a pass.
fn guess_without_direction(party: Party) -> Guest {
  var keeper = party.first_keeper
  for round in party.rounds {
    whisper = round.whispers.first_where(whisper => whisper.involves(keeper)) else continue
    keeper = if whisper.speaker == keeper { whisper.listener } else { whisper.speaker }
  }

  keeper
}

// She only counts, and names whoever has heard the most and passed on the least.
fn guess_without_order(party: Party) -> Guest {
  whispers = party.rounds.flat_map(round => round.whispers)
  party.guests().max_by(guest => {
    heard = whispers.count(whisper => whisper.listener == guest)
    heard
      - whispers.count(whisper => whisper.speaker == guest)
      + (if guest == party.first_keeper { 1 } else { 0 })
  }) else panic("a party has guests")
}

fn idle_for_longest(party: Party) -> Guest {
  party.guests()
      .min_by(guest => party.rounds.find_last_where(round => round.involves(guest)) else -1)
    else panic("a party has guests")
}

test "at every occasion, a player who ignores who approached whom, or the order, usually loses" {
  occasion = each(Occasion.all)
  parties = many_parties(occasion)
  expect usually_loses(parties, guess_without_direction)
  expect usually_loses(parties, guess_without_order)
  expect usually_loses(parties, idle_for_longest)
  expect usually_loses(parties, party => party.first_keeper)
  for guest in 0..occasion.guest_count { expect usually_loses(parties, _ => Guest(guest)) }
}

// A screen reader hears a round's whispers in this order.
test "the whisper that carries the secret is as likely to be listed in one place as another" {
  occasion = each(Occasion.all)
  var passes = List.filled(occasion.at_once, 0)
  for party in many_parties(occasion) {
    for index, round in party.rounds {
      place = round.whispers.find_where(whisper => whisper == party.pass_in(index)) else continue
      passes[place] += 1
    }
  }

  fair_share = passes.sum() / passes.size
  expect passes.all(count => (count - fair_share).abs() * 5 < fair_share)
}

test "most wrong answers come down to one or two slips" (occasion: Occasion) {
  var wrong = 0, explained = 0
  for seed in 0..10 {
    party = arrange(occasion, u32(seed))
    wrong += party.guest_count - 1
    explained += party.guests().count(answer => blame.explain(party, answer)?.size is some(1..=2))
  }

  expect explained * 4 > wrong * 3
}
