import ./highlights { rounds_to_misfit, rounds_with_slips }
import ./misreader { every_way_to_misread, followed_if_misread }
import ./points { Points }
import ./scripts { FewGuests, guest, improvised, pointed, scripted }
import ./trails { keepers_on, trail }
import ./words

test "an answer is refused until the music stops, and only the first one counts" {
  var game = Game(:tea, 1)
  keeper = game.party.last_keeper()
  wrong = (keeper + 1) % 4
  game.stop_music()
  expect not game.answer(keeper)
  game.start_music()
  expect not game.answer(keeper)
  game.stop_music()
  expect not game.answer(guest("J"))
  expect game.answer(wrong)
  game.start_music()
  game.stop_music()
  expect not game.answer(keeper)
  expect game.outcome()?.answer == wrong
}

test "a verdict says how many slips it would take" {
  party = scripted(5, "BA, CB, AD")
  expect judge(party, guest("D")) is :right
  expect judge(party, guest("A")) is :one_slip(_)
  expect judge(party, guest("C")) is :several_slips([_, _])
  expect judge(party, guest("E")) is :unexplained
}

// A time, in bars, at which a round's guests are parting.
fn after_whispers(round: Int) -> F64 { F64(round) * 3.0 + 2.5 }

fn played(party: Party, points: Points, answer: Guest) -> Game {
  var game = Game.at(party, :garden, 0)
  game.start_music()
  for round, guest in points { expect game.point(after_whispers(round), guest) }
  game.stop_music()
  expect game.answer(answer)
  game
}

// The explanation, the supposed chain, and the rounds to watch, counted from 1.
fn account_for(script: Str, answer: Str, points: Str = "") -> (Text, Text, Text) {
  game = played(scripted(6, script), pointed(points), guest(answer))
  outcome = game.outcome() else panic("there's no verdict")
  (first, last) =
    rounds_with_slips(game) else rounds_to_misfit(game) else panic("there's nothing to watch")
  (
    words.explanation(outcome, game.party, :plain) else panic("nothing went wrong"),
    words.chain(keepers_on(trail(game.party, game.slips()))),
    "{first + 1} to {last + 1}",
  )
}

test "a whisper that's taken early is watched from the round before it" {
  early = "thought that Ada’s whisper to Basil in round 2 came before round 1"
  one_slip = "One slip would explain it. Perhaps you {early}."
  expect account_for("AC BD, AB", "D") == (one_slip, "Ada → Basil → Dev", "1 to 2")
  expect account_for("AC BD, AB, DE", "E") == (one_slip, "Ada → Basil → Dev → Esme", "1 to 2")
  expect account_for("AC BD, AB, DE", "D")
    == (
      "No single slip leads to Dev, but 2 would. Perhaps you {early}, then missed Dev’s whisper to Esme in round 3.",
      "Ada → Basil → Dev",
      "1 to 3",
    )
}

test "if a late slip would do as well as an early one, the late one is told" {
  expect account_for("BC, AB", "C")
    == (
      "One slip would explain it. Perhaps you thought that Basil’s whisper to Cleo in round 1 came after round 2.",
      "Ada → Basil → Cleo",
      "1 to 2",
    )
}

test "a point is taken only while the music plays, and never at a party from memory" {
  occasion = each(Occasion.all)
  var game = Game(occasion, 1)
  expect not game.point(after_whispers(0), guest("A"))
  game.start_music()
  expect game.point(after_whispers(1), guest("B")) == (occasion != :morning)
  game.stop_music()
  expect not game.point(after_whispers(2), guest("C"))
  expect game.answer(guest("A"))
  expect not game.point(after_whispers(2), guest("C"))
  expect game.outcome()?.points == pointed(if occasion == :morning { "" } else { "-B" })
}

test "the last point in a round stands, and the answer replaces the final round's" {
  var game = Game(:garden, 3)
  game.start_music()
  for (round, letter) in [(0, "A"), (0, "D"), (4, "B"), (5, "C")] {
    expect game.point(after_whispers(round), guest(letter))
  }

  game.stop_music()
  expect game.answer(guest("A"))
  expect game.outcome()?.points == pointed("D---B")
}

test "a point is left out just when it's at a speaker, from mid-approach until mid-whisper" {
  var game = Game.at(scripted(5, "AB CD, BC, CA"), :garden, 0)
  game.start_music()
  (time, round, left_out) = each<(F64, Int, Text)>(
    (0.5, 0, "AC"),
    (1.0, 0, "AC"),
    (1.499, 0, "AC"),
    (1.5, 0, ""),
    (3.499, 0, ""),
    (3.5, 1, "B"),
    (4.499, 1, "B"),
    (4.5, 1, ""),
    (6.499, 1, ""),
  )
  letter = each("A", "B", "C", "D")
  expect game.point(time, guest("E")) and game.point(time, guest(letter))
  expect game.pointing.standing.size == 1
  expect game.pointing.standing.get(round)
    == guest(if left_out.contains(letter) { "E" } else { letter })
  expect game.reminder(true) == reminder_of(letter, round)
}

fn reminder_of(letter: Str, round: Int) -> Reminder {
  Reminder { round, named: guest(letter), picked_out: guest(letter) }
}

test "the latest point is recalled in a pause and at the question, and at no other time" {
  var game = Game(:garden, 3)
  game.start_music()
  expect game.reminder(true) is none
  for (round, letter) in [(0, "A"), (0, "D"), (2, "B"), (5, "C")] {
    expect game.point(after_whispers(round), guest(letter))
    expect game.reminder(true) == reminder_of(letter, round) and game.reminder(false) is none
  }

  expect not game.point(after_whispers(5), guest("J"))
  game.stop_music()
  expect not game.point(after_whispers(5), guest("A"))
  expect game.reminder(each(true, false)) == reminder_of("C", 5)
  expect game.answer(guest("A"))
  expect game.reminder(true) is none
}

test "a point for an earlier round stands, but doesn't become the latest" {
  var game = Game(:garden, 3)
  game.start_music()
  expect game.point(after_whispers(2), guest("B")) and game.point(after_whispers(1), guest("D"))
  expect game.pointing.standing == pointed("-DB") and game.reminder(true) == reminder_of("B", 2)
}

test "among masks, a reminder gives only a name that was given, and picks her out once they're off" {
  (way, named) = each<(Way, Guest?)>((:by_name, guest("F")), (:by_place, none))
  var game = Game(each(Occasion.masquerade, :midnight), 0)
  game.start_music()
  expect game.point(after_whispers(1), guest("F"), way: way)
  expect game.reminder(true) == Reminder { round: 1, named, picked_out: none }
  game.stop_music()
  expect game.reminder(true) == Reminder { round: 1, named, picked_out: named }
}

test "an early whisper fits a point that was right before it happened, and no other" {
  expect account_for("AC BD, AB, DE", "E", points: "C")
    == (
      "One slip fits your points. Perhaps you thought that Ada’s whisper to Basil in round 2 came before round 1.",
      "Ada → Basil → Dev → Esme",
      "1 to 2",
    )
  expect account_for("AC BD, AB, DE", "E", points: "D")
    == (
      "No slips explain your choosing Dev in round 1. Perhaps you had your eye on the wrong guest.",
      "Ada → Cleo",
      "1 to 1",
    )
}

test "a misfit is watched from the point before it, or else from the start" {
  script = "AB, BC, CD, DA, AB, BC"
  expect account_for(script, "A", points: "BC-FA").2 == "2 to 4"
  expect account_for(script, "A", points: "---FA").2 == "1 to 4"
}

test "the misfit is the first choice that no slips fit, with the answer as the final round's" (
  rounds: List<List<(FewGuests, FewGuests)>>,
  choices: (FewGuests?, FewGuests?, FewGuests?),
  answer: FewGuests,
) {
  party = improvised((rounds + [[], [], [], []])[..4])
  var points = Points()
  for round, choice in [choices.0, choices.1, choices.2] {
    if choice is some(guest) { points[round] = guest }
  }

  verdict = played(party, points, answer).outcome()?.verdict else panic("there's no verdict")
  expect (verdict == :right) == (answer == party.last_keeper())
  if verdict == :right { return }
  var ways = every_way_to_misread(party).map(slips => followed_if_misread(party, slips))
  for round, choice in [choices.0, choices.1, choices.2, some(answer)] {
    guest = choice else continue
    ways.retain(followed => followed[round] == guest)
    if ways.is_empty() {
      expect verdict == if points.is_empty() { :unexplained } else { :misfit(round, guest) }
      return
    }
  }

  expect not verdict.slips().is_empty()
}

test "everyone moves in the same way if another guest is handed the secret" (
  occasion: Occasion,
  floor: Floor,
  seed: u32,
  other_keeper: Guest,
) {
  game = Game(occasion, seed)
  var party = Party(game.party.guest_count, other_keeper % game.party.guest_count)
  for round in game.party.rounds { party.add(round) }
  (one, other) = (game.staging(floor), Game.at(party, occasion, seed).staging(floor))
  for half_bar in -1..=party.rounds.size * 6 {
    time = F64(half_bar) / 2.0
    expect one.figures_at(time) == other.figures_at(time)
  }
}

// The seed decides both the keeper and the movements, so they could be linked even though the
// keeper is never passed in.
test "a keeper who isn't speaking wanders about as often as anyone else who isn't" {
  var wandered = 0, by_chance = 0.0
  occasion = each(Occasion.garden, :supper, :embassy, :masquerade, :midnight)
  for seed in 0..300 {
    game = Game(occasion, u32(seed))
    for index, round in game.party.rounds {
      keeper = game.party.keeper_after(index)
      silent =
        game.party.guests().filter(guest => round.whispers.all(whisper => whisper.speaker != guest))
      if not silent.has(keeper) { continue }
      moved =
        silent.filter(guest => game.formations[index][guest] != game.formations[index + 1][guest])
      if moved.has(keeper) { wandered += 1 }
      by_chance += F64(moved.size) / F64(silent.size)
    }
  }

  expect by_chance * 0.8 < F64(wandered) < by_chance * 1.2
}

test "no spot is where the secret usually starts, or ends" {
  occasion = each(Occasion.all)
  games = List.filled_by(300, seed => Game(occasion, u32(seed)))
  rounds_over = each(0, occasion.round_count)
  spots = games.map(game => game.formations[rounds_over][game.party.keeper_after(rounds_over)])

  // No spot has it twice as often as a guest would by chance.
  for spot in Set.of(spots) {
    expect spots.count(other => other == spot) * occasion.guest_count < 600
  }
}
