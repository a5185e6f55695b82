import ./blame

test "a party is the size that its occasion promises" (occasion: Occasion, seed: u32) {
  party = arrange(occasion, seed)
  expect party.guest_count == occasion.guest_count
  expect party.rounds.size == occasion.round_count
  expect party.rounds.all(round => round.whispers.size == occasion.at_once)
}

test "the secret moves at least three times, and its keeper is whispered to" (
  occasion: Occasion,
  seed: u32,
) {
  party = arrange(occasion, seed)
  expect party.chain().size >= 4
  var approaches = 0
  for index, round in party.rounds {
    approaches += round.whispers.count(whisper => whisper.listener == party.keeper_after(index))
  }

  expect approaches >= 1
}

test "a seed gives the same party each time, and another seed gives another" {
  expect arrange(:supper, 7) == arrange(:supper, 7)
  expect arrange(:supper, 7) != arrange(:supper, 8)
}

test "naming the first keeper, or whoever was last whispered to, usually loses" {
  parties = List.filled_by(200, seed => arrange(:garden, u32(seed)))
  expect parties.count(party => party.last_keeper() == party.first_keeper) < 70
  expect parties.count(party => party.last_keeper() == party.rounds[5].whispers[0].listener) < 100
}

test "most wrong answers come down to one or two slips" (occasion: Occasion) {
  var wrong = 0, explained = 0
  for seed in 0..10 {
    party = arrange(occasion, u32(seed))
    wrong += party.guest_count - 1
    explained += party.guests().count(answer => blame.explain(party, answer)?.size is some(1..=2))
  }

  expect explained * 4 > wrong * 3
}
