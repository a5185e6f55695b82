// When a point is taken, which round it's for, and whether it stands.
import test_tabs { BrowserTab, css, wait }
import ./game { Game, dancing_at }
import ./moments { after_whispers, time_until }
import ./occasions { Occasion }
import ./player {
  FakeSpeakers, accept_invitation, finish, name_guest, open_page, start_pointing_party,
  wait_for_silence, without_points,
}
import ./reminder { reminder_of }
import ./screen { appearance, caption, detail, heading, receipt, reminder_line }
import ./scripts { guest, pointed, scripted }
import ./speakers { Speakers }
import ./timing { Act }

with test_tabs, Speakers = FakeSpeakers {}

test "a point is taken only while the music plays, and never at a party from memory" {
  occasion = each(Occasion.all)
  var game = Game(occasion, 1)
  expect not game.point(after_whispers(0), guest("A"))
  game.start_music()
  expect game.point(after_whispers(1), guest("B")) == (occasion != :morning)
  game.stop_music()
  expect not game.point(after_whispers(2), guest("C"))
  expect game.answer(guest("A"))
  expect not game.point(after_whispers(2), guest("C"))
  expect game.outcome()?.points == pointed(if occasion == :morning { "" } else { "-B" })
}

test "the last point in a round stands, and the answer replaces the final round's" {
  var game = Game(:garden, 3)
  game.start_music()
  for (round, letter) in [(0, "A"), (0, "D"), (4, "B"), (5, "C")] {
    expect game.point(after_whispers(round), guest(letter))
  }

  game.stop_music()
  expect game.answer(guest("A"))
  expect game.outcome()?.points == pointed("D---B")
}

// A game only shows its points once it's been answered.
fn points_at_verdict(take game: Game) -> Points {
  game.stop_music()
  expect game.answer(guest("A"))
  game.outcome()?.points else panic("there's no verdict")
}

test "a point is left out just when it's at a speaker, from mid-approach until mid-whisper" {
  var game = dancing_at(scripted(5, "AB CD, BC, CA"))
  (time, round, left_out) = each<(F64, Int, Text)>(
    (0.5, 0, "AC"),
    (1.0, 0, "AC"),
    (1.499, 0, "AC"),
    (1.5, 0, ""),
    (3.499, 0, ""),
    (3.5, 1, "B"),
    (4.499, 1, "B"),
    (4.5, 1, ""),
    (6.499, 1, ""),
  )
  letter = each("A", "B", "C", "D")
  expect game.point(time, guest("E")) and game.point(time, guest(letter))
  expect game.reminder(true) == reminder_of(letter, round)
  standing = points_at_verdict(game)
  expect standing.size == 1
  expect standing.get(round) == guest(if left_out.contains(letter) { "E" } else { letter })
}

test "a point for an earlier round stands, but doesn't become the latest" {
  var game = Game(:garden, 3)
  game.start_music()
  expect game.point(after_whispers(2), guest("B")) and game.point(after_whispers(1), guest("D"))
  expect points_at_verdict(game) == pointed("-DB") and game.reminder(true) == reminder_of("B", 2)
}

test "a point before halfway through the first approach is ignored" {
  tab = start_pointing_party()
  wait(time_until(:garden, round: 1, act: :approaching, percent: 25))
  tab.press("c")
  expect tab.count(css(".walking")) == 2 and tab.count(css(".ring")) == 0 and receipt(tab) == ""
  finish(tab, "Basil")
  expect detail(tab) == without_points
}

test "early in an approach a point is the last round's, and late in it the new round's" {
  (percent, round) = each((25, 2), (75, 3))
  tab = start_pointing_party()
  wait(time_until(:garden, round: 3, act: :approaching, percent: percent))
  tab.press("a")
  expect detail(tab) == "Round 3 of 6"
  finish(tab, "Esme")
  expect detail(tab).ends_with("in round {round} you pointed at Ada, and Felix had it.")
}

// Starts the pointing party, and presses each key so many percent of the way through an act of
// round 2. The frames are quicker there, so that the page's clock keeps up.
fn press_in_round_2(presses: [(Act, Int, Text)]) -> BrowserTab {
  tab = start_pointing_party()
  var waited = time_until(:garden, round: 2, act: :approaching, percent: 0)
  wait(waited)
  tab.set_frame_rate(20)
  for (act, percent, key) in presses {
    moment = time_until(:garden, round: 2, act: act, percent: percent)
    wait(moment - waited)
    waited = moment
    tab.press(key)
    expect receipt(tab) == "Noted."
  }

  tab.set_frame_rate(5)
  tab
}

// What the timeline says of each point, after its round's number.
fn judged_points(tab: BrowserTab) -> List<Text> {
  List.filled_by(6, index => index + 1).filter_map(round => {
    said = try tab.name_of(css(".band:nth-of-type({round})")).cut_text("You pointed at ").1
    "{round}: {said}"
  })
}

test "a point at the keeper as she goes to pass it on is left out of the verdict and the replay" {
  set_time_limit(120s)
  (act, percent) = each((Act.approaching, 75), (Act.whispering, 25))
  tab = press_in_round_2([(act, percent, "d")])
  answer = each("Esme", "Basil")
  finish(tab, answer)
  if answer == "Esme" {
    expect heading(tab) == "Yes, Esme has it!" and tab.texts(css(".lapse")) == []
  } else {
    expect detail(tab) == without_points
  }

  expect judged_points(tab) == [] and tab.count(css(".timeline .point")) == 0
  tab.click(css(".band:nth-of-type(2)"))
  expect caption(tab) == ["Round 2. Dev passes the secret to Felix."]
}

test "a point at a speaker counts before she's halfway there, and once she's halfway through" {
  early = press_in_round_2([(:approaching, 25, "d")])
  finish(early, "Esme")
  expect judged_points(early) == ["1: Dev, which was right."] and early.texts(css(".lapse")) == []
  late = press_in_round_2([(:whispering, 75, "d")])
  finish(late, "Esme")
  expect late.texts(css(".lapse"))
    == ["You lost it on the way: in round 2 you pointed at Dev, and Felix had it."]
}

test "a point that's left out is recalled, but doesn't replace the one before it" {
  (key, judged, lapse) = each<(Text, Text, Text)>(
    ("f", "2: Felix, which was right.", ""),
    (
      "a",
      "2: Ada, which was wrong. Felix had it.",
      "You lost it on the way: in round 2 you pointed at Ada, and Felix had it.",
    ),
  )
  tab = press_in_round_2([(:approaching, 75, key), (:whispering, 25, "c")])
  tab.press("p")
  expect reminder_line(tab) == "You last pointed at Cleo, in round 2."
  tab.press("p")
  wait_for_silence(tab)
  expect reminder_line(tab) == "You last pointed at Cleo, in round 2."
  name_guest(tab, "Esme")
  expect heading(tab) == "Yes, Esme has it!" and tab.texts(css(".lapse")).join("") == lapse
  expect judged_points(tab) == [judged] and tab.count(css(".timeline .point")) == 1
}

test "the next game starts with no points, and no ring" {
  tab = start_pointing_party()
  wait(time_until(:garden, round: 1, act: :whispering, percent: 50))
  tab.press("c")
  accept_invitation(tab, "Garden Party")
  expect tab.count(css(".ring")) == 0
  tab.click("Start the music")
  finish(tab, "Ada")
  expect ["your points", "your choosing", "you pointed"].all(
    said => not tab.screen().contains(said)
  )
}

test "at The Morning After, clicks and initials do nothing until the music stops" {
  tab = open_page("/?party=morning&seed=2")
  tab.click("Start the music")
  wait(time_until(:morning, round: 1, act: :whispering, percent: 85))
  before = appearance(tab)
  tab.press("a")
  tab.click(css(".name", text: "Basil"))
  expect appearance(tab) == before
  wait_for_silence(tab)
  tab.press("a")
  expect tab.count(css(".timeline")) == 1
  expect ["your points", "your choosing", "you pointed"].all(
    said => not tab.screen().contains(said)
  )
}

test "pointing is mentioned among the keys, and before the music wherever it's allowed" {
  occasion = each(Occasion.all)
  tab = open_page("/?party={occasion.name}&seed=3")
  expect detail(tab).contains("point as you go") == (occasion != :morning)
  tab.press("?")
  expect tab.has_text(css("dialog"), "point at")
}
