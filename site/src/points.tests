import test_tabs { BrowserTab, css, wait }
import ./moments { time_until }
import ./occasions { Occasion }
import ./player {
  FakeSpeakers, accept_invitation, finish, name_guest, open_page, point_and_answer, rounds_replayed,
  start_pointing_party, wait_for_silence,
}
import ./screen { appearance, caption, detail, heading, receipt, reminder_line }
import ./speakers { Speakers }
import ./timing { Act }

with test_tabs, Speakers = FakeSpeakers {}

const without_points =
  "One slip would explain it. Perhaps you missed Basil’s whisper to Esme in round 5."

test "with no points, or one in the final round alone, the verdict doesn't mention them" {
  expect detail(point_and_answer(each("", ",,,,,C"), "Basil")) == without_points
}

test "a point before halfway through the first approach is ignored" {
  tab = start_pointing_party()
  wait(time_until(:garden, round: 1, act: :approaching, percent: 25))
  tab.press("c")
  expect tab.count(css(".walking")) == 2 and tab.count(css(".ring")) == 0 and receipt(tab) == ""
  wait_for_silence(tab)
  name_guest(tab, "Basil")
  expect detail(tab) == without_points
}

test "a point moves the blame to the slip that fits it" {
  tab = point_and_answer(",D", "Basil")
  expect detail(tab)
    == "One slip fits your points. Perhaps you missed Dev’s whisper to Felix in round 2."
  expect tab.texts(css(".timeline dd"))[1] == "Esme → Dev → Basil"
  expect not tab.is_visible("Watch it again")
}

test "it can take more slips to fit the points than to reach the answer" {
  second = "thought that Esme’s whisper to Cleo in round 4 came after round 5."
  tab = point_and_answer(",D", "Cleo")
  expect detail(tab)
    == "It takes 2 slips to fit your points. Perhaps you thought that Dev’s whisper to Felix in round 2 came after round 3, then {second}"
  tab.click("Watch the slips")
  expect rounds_replayed(tab) == "2 3 4 5"
  expect detail(point_and_answer(",,F", "Cleo"))
    .starts_with("One slip fits your points. Perhaps you {second}")
}

test "a choice that no slips fit is named, and watched from the point before it" {
  (initials, answer, choice, rounds) =
    each(("D,F,B", "Basil", "Basil in round 3", "2 3"), (",,,,E", "Ada", "Ada in round 6", "5 6"))
  tab = point_and_answer(initials, answer)
  expect detail(tab)
    == "No slips explain your choosing {choice}. Perhaps you had your eye on the wrong guest."
  expect tab.count(css(".blamed")) == 0 and tab.count(css(".timeline dd")) == 1
  expect not tab.is_visible("Watch the slip")
  tab.click("Watch it again")
  expect rounds_replayed(tab) == rounds
}

test "a right point that can't be fitted after a wrong one isn't called wrong" {
  tab = point_and_answer("E,F", "Basil")
  expect detail(tab)
    == "No slips explain your choosing Felix in round 2. That point was right, but an earlier one wasn’t. Perhaps you had your eye on the wrong guest before then."
  tab.click("Watch it again")
  expect rounds_replayed(tab) == "1 2"
}

test "a right answer wins whatever the points were, and names the first wrong one" {
  tab = point_and_answer("AD,D", "Esme")
  expect heading(tab) == "Yes, Esme has it!" and tab.texts(css(".score")) == ["1 of 1 right"]
  expect tab.texts(css(".lapse"))
    == ["You lost it on the way: in round 2 you pointed at Dev, and Felix had it."]
  expect tab.count(css(".blamed")) == 0 and not tab.is_visible("Watch it again")
  expect point_and_answer("D,F,,,,A", "Esme").count(css(".lapse")) == 0
}

test "early in an approach a point is the last round's, and late in it the new round's" {
  (percent, round) = each((25, 2), (75, 3))
  tab = start_pointing_party()
  wait(time_until(:garden, round: 3, act: :approaching, percent: percent))
  tab.press("a")
  expect detail(tab) == "Round 3 of 6"
  wait_for_silence(tab)
  name_guest(tab, "Esme")
  expect detail(tab).ends_with("in round {round} you pointed at Ada, and Felix had it.")
}

// Starts the pointing party, and presses each key so many percent of the way through an act of
// round 2. The frames are quicker there, so that the page's clock keeps up.
fn press_in_round_2(presses: [(Act, Int, Text)]) -> BrowserTab {
  tab = start_pointing_party()
  var waited = time_until(:garden, round: 2, act: :approaching, percent: 0)
  wait(waited)
  tab.set_frame_rate(20)
  for (act, percent, key) in presses {
    moment = time_until(:garden, round: 2, act: act, percent: percent)
    wait(moment - waited)
    waited = moment
    tab.press(key)
    expect receipt(tab) == "Noted."
  }

  tab.set_frame_rate(5)
  tab
}

// What the timeline says of each point, after its round's number.
fn judged_points(tab: BrowserTab) -> List<Text> {
  List.filled_by(6, index => index + 1).filter_map(round => {
    said = try tab.name_of(css(".band:nth-of-type({round})")).cut_text("You pointed at ").1
    "{round}: {said}"
  })
}

test "a point at the keeper as she goes to pass it on is left out of the verdict and the replay" {
  set_time_limit(120s)
  (act, percent) = each((Act.approaching, 75), (Act.whispering, 25))
  tab = press_in_round_2([(act, percent, "d")])
  answer = each("Esme", "Basil")
  finish(tab, answer)
  if answer == "Esme" {
    expect heading(tab) == "Yes, Esme has it!" and tab.texts(css(".lapse")) == []
  } else {
    expect detail(tab) == without_points
  }

  expect judged_points(tab) == [] and tab.count(css(".timeline .point")) == 0
  tab.click(css(".band:nth-of-type(2)"))
  expect caption(tab) == ["Round 2. Dev passes the secret to Felix."]
}

test "a point at a speaker counts before she's halfway there, and once she's halfway through" {
  early = press_in_round_2([(:approaching, 25, "d")])
  finish(early, "Esme")
  expect judged_points(early) == ["1: Dev, which was right."] and early.texts(css(".lapse")) == []
  late = press_in_round_2([(:whispering, 75, "d")])
  finish(late, "Esme")
  expect late.texts(css(".lapse"))
    == ["You lost it on the way: in round 2 you pointed at Dev, and Felix had it."]
}

test "a point that's left out is recalled, but doesn't replace the one before it" {
  (key, judged, lapse) = each<(Text, Text, Text)>(
    ("f", "2: Felix, which was right.", ""),
    (
      "a",
      "2: Ada, which was wrong. Felix had it.",
      "You lost it on the way: in round 2 you pointed at Ada, and Felix had it.",
    ),
  )
  tab = press_in_round_2([(:approaching, 75, key), (:whispering, 25, "c")])
  tab.press("p")
  expect reminder_line(tab) == "You last pointed at Cleo, in round 2."
  tab.press("p")
  wait_for_silence(tab)
  expect reminder_line(tab) == "You last pointed at Cleo, in round 2."
  name_guest(tab, "Esme")
  expect heading(tab) == "Yes, Esme has it!" and tab.texts(css(".lapse")).join("") == lapse
  expect judged_points(tab) == [judged] and tab.count(css(".timeline .point")) == 1
}

test "the next game starts with no points, and no ring" {
  tab = start_pointing_party()
  wait(time_until(:garden, round: 1, act: :whispering, percent: 50))
  tab.press("c")
  accept_invitation(tab, "Garden Party")
  expect tab.count(css(".ring")) == 0
  tab.click("Start the music")
  wait_for_silence(tab)
  name_guest(tab, "Ada")
  expect ["your points", "your choosing", "you pointed"].all(
    said => not tab.screen().contains(said)
  )
}

test "at The Morning After, clicks and initials do nothing until the music stops" {
  tab = open_page("/?party=morning&seed=2")
  tab.click("Start the music")
  wait(time_until(:morning, round: 1, act: :whispering, percent: 85))
  before = appearance(tab)
  tab.press("a")
  tab.click(css(".name", text: "Basil"))
  expect appearance(tab) == before
  wait_for_silence(tab)
  tab.press("a")
  expect tab.count(css(".timeline")) == 1
  expect ["your points", "your choosing", "you pointed"].all(
    said => not tab.screen().contains(said)
  )
}

test "pointing is mentioned among the keys, and before the music wherever it's allowed" {
  occasion = each(Occasion.all)
  tab = open_page("/?party={occasion.name}&seed=3")
  expect detail(tab).contains("point as you go") == (occasion != :morning)
  tab.press("?")
  expect tab.has_text(css("dialog"), "point at")
}
