import ./scripts { guest }

test "an answer is refused until the music stops, and only the first one counts" {
  var game = Game(:tea, 1)
  keeper = game.party.last_keeper()
  wrong = (keeper + 1) % 4
  game.stop_music()
  expect not game.answer(keeper)
  game.start_music()
  expect not game.answer(keeper)
  game.stop_music()
  expect not game.answer(guest("J"))
  expect game.answer(wrong)
  game.start_music()
  game.stop_music()
  expect not game.answer(keeper)
  expect game.outcome()?.answer == wrong
}

// A game at a party that a test has made up, with its music playing.
pub fn dancing_at(party: Party) -> Game {
  var game = Game.at(party, :garden, 0)
  game.start_music()
  game
}

test "everyone moves in the same way if another guest is handed the secret" (
  occasion: Occasion,
  floor: Floor,
  seed: u32,
  other_keeper: Guest,
) {
  game = Game(occasion, seed)
  var party = Party(game.party.guest_count, other_keeper % game.party.guest_count)
  for round in game.party.rounds { party.add(round) }
  (one, other) = (game.staging(floor), Game.at(party, occasion, seed).staging(floor))
  for half_bar in -1..=party.rounds.size * 6 {
    time = F64(half_bar) / 2.0
    expect one.figures_at(time) == other.figures_at(time)
  }
}

// The seed decides both the keeper and the movements, so they could be linked even though the
// keeper is never passed in.
test "a keeper who isn't speaking wanders about as often as anyone else who isn't" {
  var wandered = 0, by_chance = 0.0
  occasion = each(Occasion.garden, :supper, :embassy, :masquerade, :midnight)
  for seed in 0..300 {
    game = Game(occasion, u32(seed))
    for index, round in game.party.rounds {
      keeper = game.party.keeper_after(index)
      silent =
        game.party.guests().filter(guest => round.whispers.all(whisper => whisper.speaker != guest))
      if not silent.has(keeper) { continue }
      moved =
        silent.filter(guest => game.formations[index][guest] != game.formations[index + 1][guest])
      if moved.has(keeper) { wandered += 1 }
      by_chance += F64(moved.size) / F64(silent.size)
    }
  }

  expect by_chance * 0.8 < F64(wandered) < by_chance * 1.2
}

test "no spot is where the secret usually starts, or ends" {
  occasion = each(Occasion.all)
  games = List.filled_by(300, seed => Game(occasion, u32(seed)))
  rounds_over = each(0, occasion.round_count)
  spots = games.map(game => game.formations[rounds_over][game.party.keeper_after(rounds_over)])

  // No spot has it twice as often as a guest would by chance.
  for spot in Set.of(spots) {
    expect spots.count(other => other == spot) * occasion.guest_count < 600
  }
}
