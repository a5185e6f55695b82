// What an answer is blamed on, with points and without.
import test_tabs { css }
import ./game { Game, dancing_at }
import ./highlights { rounds_to_misfit, rounds_with_slips }
import ./misreader { every_way_to_misread, followed_if_misread }
import ./moments { after_whispers }
import ./player { FakeSpeakers, point_and_answer, rounds_replayed, without_points }
import ./screen { detail, heading }
import ./scripts { FewGuests, guest, improvised, pointed, scripted }
import ./speakers { Speakers }
import ./trails { keepers_on, trail }
import ./words

test "a verdict says how many slips it would take" {
  party = scripted(5, "BA, CB, AD")
  expect judge(party, guest("D")) is :right
  expect judge(party, guest("A")) is :one_slip(_)
  expect judge(party, guest("C")) is :several_slips([_, _])
  expect judge(party, guest("E")) is :unexplained
}

fn played(party: Party, points: Points, answer: Guest) -> Game {
  var game = dancing_at(party)
  for round, guest in points { expect game.point(after_whispers(round), guest) }
  game.stop_music()
  expect game.answer(answer)
  game
}

// The explanation, the supposed chain, and the rounds to watch, counted from 1.
fn account_for(script: Str, answer: Str, points: Str = "") -> (Text, Text, Text) {
  game = played(scripted(6, script), pointed(points), guest(answer))
  outcome = game.outcome() else panic("there's no verdict")
  (first, last) =
    rounds_with_slips(game) else rounds_to_misfit(game) else panic("there's nothing to watch")
  (
    words.explanation(outcome, game.party, :plain) else panic("nothing went wrong"),
    words.chain(keepers_on(trail(game.party, game.slips()))),
    "{first + 1} to {last + 1}",
  )
}

test "a whisper that's taken early is watched from the round before it" {
  early = "thought that Ada’s whisper to Basil in round 2 came before round 1"
  one_slip = "One slip would explain it. Perhaps you {early}."
  expect account_for("AC BD, AB", "D") == (one_slip, "Ada → Basil → Dev", "1 to 2")
  expect account_for("AC BD, AB, DE", "E") == (one_slip, "Ada → Basil → Dev → Esme", "1 to 2")
  expect account_for("AC BD, AB, DE", "D")
    == (
      "No single slip leads to Dev, but 2 would. Perhaps you {early}, then missed Dev’s whisper to Esme in round 3.",
      "Ada → Basil → Dev",
      "1 to 3",
    )
}

test "if a late slip would do as well as an early one, the late one is told" {
  expect account_for("BC, AB", "C")
    == (
      "One slip would explain it. Perhaps you thought that Basil’s whisper to Cleo in round 1 came after round 2.",
      "Ada → Basil → Cleo",
      "1 to 2",
    )
}

test "an early whisper fits a point that was right before it happened, and no other" {
  expect account_for("AC BD, AB, DE", "E", points: "C")
    == (
      "One slip fits your points. Perhaps you thought that Ada’s whisper to Basil in round 2 came before round 1.",
      "Ada → Basil → Dev → Esme",
      "1 to 2",
    )
  expect account_for("AC BD, AB, DE", "E", points: "D")
    == (
      "No slips explain your choosing Dev in round 1. Perhaps you had your eye on the wrong guest.",
      "Ada → Cleo",
      "1 to 1",
    )
}

test "a misfit is watched from the point before it, or else from the start" {
  script = "AB, BC, CD, DA, AB, BC"
  expect account_for(script, "A", points: "BC-FA").2 == "2 to 4"
  expect account_for(script, "A", points: "---FA").2 == "1 to 4"
}

test "the misfit is the first choice that no slips fit, with the answer as the final round's" (
  rounds: List<List<(FewGuests, FewGuests)>>,
  choices: (FewGuests?, FewGuests?, FewGuests?),
  answer: FewGuests,
) {
  party = improvised((rounds + [[], [], [], []])[..4])
  var points = Points()
  for round, choice in [choices.0, choices.1, choices.2] {
    if choice is some(guest) { points[round] = guest }
  }

  verdict = played(party, points, answer).outcome()?.verdict else panic("there's no verdict")
  expect (verdict == :right) == (answer == party.last_keeper())
  if verdict == :right { return }
  var ways = every_way_to_misread(party).map(slips => followed_if_misread(party, slips))
  for round, choice in [choices.0, choices.1, choices.2, some(answer)] {
    guest = choice else continue
    ways.retain(followed => followed[round] == guest)
    if ways.is_empty() {
      expect verdict == if points.is_empty() { :unexplained } else { :misfit(round, guest) }
      return
    }
  }

  expect not verdict.slips().is_empty()
}

test "with no points, or one in the final round alone, the verdict doesn't mention them"
    with test_tabs, Speakers = FakeSpeakers {} {
  expect detail(point_and_answer(each("", ",,,,,C"), "Basil")) == without_points
}

test "a point moves the blame to the slip that fits it" with test_tabs, Speakers = FakeSpeakers {} {
  tab = point_and_answer(",D", "Basil")
  expect detail(tab)
    == "One slip fits your points. Perhaps you missed Dev’s whisper to Felix in round 2."
  expect tab.texts(css(".timeline dd"))[1] == "Esme → Dev → Basil"
  expect not tab.is_visible("Watch it again")
}

test "it can take more slips to fit the points than to reach the answer"
    with test_tabs, Speakers = FakeSpeakers {} {
  second = "thought that Esme’s whisper to Cleo in round 4 came after round 5."
  tab = point_and_answer(",D", "Cleo")
  expect detail(tab)
    == "It takes 2 slips to fit your points. Perhaps you thought that Dev’s whisper to Felix in round 2 came after round 3, then {second}"
  tab.click("Watch the slips")
  expect rounds_replayed(tab) == "2 3 4 5"
  expect detail(point_and_answer(",,F", "Cleo"))
    .starts_with("One slip fits your points. Perhaps you {second}")
}

test "a choice that no slips fit is named, and watched from the point before it"
    with test_tabs, Speakers = FakeSpeakers {} {
  (initials, answer, choice, rounds) =
    each(("D,F,B", "Basil", "Basil in round 3", "2 3"), (",,,,E", "Ada", "Ada in round 6", "5 6"))
  tab = point_and_answer(initials, answer)
  expect detail(tab)
    == "No slips explain your choosing {choice}. Perhaps you had your eye on the wrong guest."
  expect tab.count(css(".blamed")) == 0 and tab.count(css(".timeline dd")) == 1
  expect not tab.is_visible("Watch the slip")
  tab.click("Watch it again")
  expect rounds_replayed(tab) == rounds
}

test "a right point that can't be fitted after a wrong one isn't called wrong"
    with test_tabs, Speakers = FakeSpeakers {} {
  tab = point_and_answer("E,F", "Basil")
  expect detail(tab)
    == "No slips explain your choosing Felix in round 2. That point was right, but an earlier one wasn’t. Perhaps you had your eye on the wrong guest before then."
  tab.click("Watch it again")
  expect rounds_replayed(tab) == "1 2"
}

test "a right answer wins whatever the points were, and names the first wrong one"
    with test_tabs, Speakers = FakeSpeakers {} {
  tab = point_and_answer("AD,D", "Esme")
  expect heading(tab) == "Yes, Esme has it!" and tab.texts(css(".score")) == ["1 of 1 right"]
  expect tab.texts(css(".lapse"))
    == ["You lost it on the way: in round 2 you pointed at Dev, and Felix had it."]
  expect tab.count(css(".blamed")) == 0 and not tab.is_visible("Watch it again")
  expect point_and_answer("D,F,,,,A", "Esme").count(css(".lapse")) == 0
}
