// Masked parties. Nothing may tell the player who is behind a mask, or follow one for her, even
// once the masks are off.
import test_tabs { BrowserTab, css, wait }
import ./devices { click_at, in_room }
import ./game { Game }
import ./moments { after_whispers, music_length, time_until, time_until_heard }
import ./occasions { Occasion }
import ./party { Guest }
import ./player {
  FakeSpeakers, accept_invitation, finish, masquerade, name_guest, open_game, open_page,
  rounds_replayed, wait_for_silence,
}
import ./reminder { Reminder }
import ./screen {
  appearance, detail, expect_room_in_sight, feet_of_all, guest_with, has_stopped, heading,
  nth_guest, place_of, receipt, reminder_line,
}
import ./scripts { guest }
import ./speakers { Speakers }

with test_tabs, Speakers = FakeSpeakers {}

test "masked guests can't be told apart until the music stops" {
  tab = open_game()
  accept_invitation(tab, "Masquerade")
  expect tab.count(css(".guest")) == 7 and tab.count(css(".guest .masked")) == 7
  tab.click("Start the music")
  wait(10s)
  expect tab.count(css(".name")) == 0 and tab.count(css(".guest .masked")) == 7
  wait_for_silence(tab)
  expect tab.count(css(".name")) == 7 and tab.count(css(".guest .masked")) == 0
}

test "at a masked party, a screen reader is told who has the letter at the start" {
  tab = open_page("/?party=masquerade&seed=2")
  told = tab.texts(css("#situation .sr-only"))
  tab.click("Start the music")
  finish(tab, "Ada")
  chain = tab.texts(css(".timeline dd"))[0].split_text(" → ").list()
  expect told == ["It’s {chain[0]}."] and chain.last() != chain[0]
}

// What a guest is doing and which way she's turned, and then the rest of how she's drawn.
fn look_of(tab: BrowserTab, guest: Str) -> (Text, Text) {
  pose = ["standing", "walking", "speaking", "listening"].first_where(
    pose => tab.count(css("{guest}.{pose}")) == 1
  ) else panic("she has no pose")
  class = tab.attribute(css(guest), "class") else panic("she has no class")
  posture = tab.attribute(css("{guest} .body"), "transform") else panic("she has no body")
  counts = ["*", "[class]", "[style]", "[opacity]", "[fill='#3b2a5e']"].map(part => {
    "{tab.count(css("{guest} {part}"))}"
  })

  side = if posture.contains("scale(-1") { "left" } else { "right" }
  ("{pose} to the {side}", "{class}, {posture}, {counts.join(" ")}")
}

test "masked guests who are doing the same thing look the same, whoever has the secret" {
  set_time_limit(120s)
  tab = open_page("/?party=masquerade&seed=2")
  tab.click("Start the music")
  wait(time_until(:masquerade, round: 1, act: :approaching, percent: 5))
  var seen = Set<Text>()
  for _ in 0..24 {
    wait(1s)
    var looks = Map<Text, Text>()
    for index in 0..7 {
      (doing, look) = look_of(tab, nth_guest(index))
      expect looks.get_or_insert(doing, look) == look
      seen.add(doing)
    }
  }

  // That's four poses, each turned both ways.
  expect seen.size == 8
}

test "all ten masked guests are drawn apart as they cross the floor" {
  set_time_limit(120s)
  tab = open_page("/?party=midnight&seed=5")
  tab.set_frame_rate(20)
  tab.click("Start the music")
  wait(time_until(:midnight, round: 3, act: :parting, percent: 5))
  for _ in 0..12 {
    wait(50ms)
    drawn = feet_of_all(tab)
    expect drawn.size == 10 and tab.count(css(".guest.walking")) > 4
    for index, (x, y) in drawn {
      expect drawn[..index].all(other => (other.0 - x).hypot(other.1 - y) >= 50.0)
    }
  }
}

test "turning a phone in the middle of a masquerade leaves everyone where she was" {
  set_time_limit(120s)
  tab = open_page("/?party=masquerade&seed=2")
  tab.resize(390, 740)
  tab.click("Start the music")
  wait(time_until(:masquerade, round: 1, act: :whispering, percent: 20))
  before = feet_of_all(tab)
  expect tab.count(css(".guest.speaking")) == 2
  tab.resize(844, 340)
  wait(200ms)
  expect feet_of_all(tab) == before
  tab.click("Carry on")
  expect_room_in_sight(tab, (844, 340))
}

test "at a masked party an initial counts, but shows no ring and no name" {
  tab = open_page(masquerade)
  tab.click("Start the music")
  wait(time_until(:masquerade, round: 1, act: :whispering, percent: 50))
  tab.press("f")
  expect tab.count(css(".speaking")) == 2 and receipt(tab) == "Noted."
  expect tab.count(css(".ring, .name")) == 0
  finish(tab, "Ada")
  expect detail(tab)
    == "No slips explain your choosing Felix in round 1. Perhaps you mixed up two masks."
}

test "among masks, an initial doesn't tell whether its guest is on her way to whisper" {
  seen = ["Basil", "Felix"].map(name => {
    tab = open_page(masquerade)
    tab.set_frame_rate(20)
    tab.click("Start the music")

    // Basil speaks in round 2, and Felix is in no whisper.
    wait(time_until(:masquerade, round: 2, act: :approaching, percent: 75))
    tab.press("p")
    tab.press(name[..1].lower_ascii())
    expect tab.count(css(".walking")) == 2 and tab.count(css(".ring")) == 0
    expect receipt(tab) == "Noted."
      and reminder_line(tab) == "You last pointed at {name}, in round 2."
    appearance(tab).replace("pointed at {name}", "pointed at her")
  })

  expect seen[0] == seen[1]
}

test "a click on a masked guest shows a ring and no name, and counts for whoever she is" {
  set_time_limit(120s)
  tab = open_page(masquerade)
  (x, letter_y) = place_of(tab, ".secret")
  tab.click("Start the music")
  wait(time_until(:masquerade, round: 1, act: :whispering, percent: 50))
  click_at(tab, in_room(x, letter_y))
  expect place_of(tab, ".ring") == (x, letter_y + 36.0) and tab.count(css(".name")) == 0
  finish(tab, "Ada")
  expect tab.name_of(css(".band:nth-of-type(1)")).ends_with("You pointed at Esme, which was right.")
}

test "among masks, the reminder names only a guest whom the player named" {
  set_time_limit(120s)
  tab = open_page(masquerade)

  // Esme starts with the letter, and stays where she is in round 1.
  her_mask = "{guest_with(tab, ".secret")} .body"
  tab.click("Start the music")
  wait(time_until(:masquerade, round: 1, act: :whispering, percent: 50))
  tab.press("p")
  shapes = tab.count(css(".room *"))
  tab.press("f")
  expect reminder_line(tab) == "You last pointed at Felix, in round 1."
  expect tab.count(css(".room *")) == shapes
  tab.click(css(her_mask))
  wait(1s)
  expect reminder_line(tab) == "You last pointed at a mask, in round 1."
  expect tab.count(css(".room *")) == shapes and tab.count(css(".name, .name-plate")) == 0
  tab.press("p")
  wait_for_silence(tab)
  expect reminder_line(tab) == "You last pointed at a mask, in round 1."
  expect tab.count(css(".name-plate")) == 0
}

test "among masks, a reminder gives only a name that was given, and picks her out once they're off" {
  (way, named) = each<(Way, Guest?)>((:by_name, guest("F")), (:by_place, none))
  var game = Game(each(Occasion.masquerade, :midnight), 0)
  game.start_music()
  expect game.point(after_whispers(1), guest("F"), way: way)
  expect game.reminder(true) == Reminder { round: 1, named, picked_out: none }
  game.stop_music()
  expect game.reminder(true) == Reminder { round: 1, named, picked_out: named }
}

// Where these two come in round 1, counting from the back of the room.
const esme = 3
const felix = 6

test "a mask that was clicked is still a mask at the question, and counts for whoever she is" {
  set_time_limit(120s)
  seen = [("Esme", esme, "right."), ("Felix", felix, "wrong. Esme had it.")].map(
    ((name, index, judged)) => {
      tab = open_page(masquerade, device: :finger, browser: name)
      tab.click("Start the music")
      wait(time_until(:masquerade, round: 1, act: :whispering, percent: 50))
      tab.click(css("{nth_guest(index)} .body"))
      wait_for_silence(tab)
      expect reminder_line(tab) == "You last pointed at a mask, in round 1."
      expect tab.count(css(".name-plate")) == 0
      at_question = appearance(tab)
      name_guest(tab, "Cleo")
      expect heading(tab) == "Yes, Cleo has it!"
      expect tab.name_of(css(".band:nth-of-type(1)")).ends_with("at {name}, which was {judged}")
      tab.close()
      at_question
    }
  )

  expect seen[0] == seen[1]
}

test "a guest who was pointed at by her initial is named and picked out at the question" {
  set_time_limit(120s)
  tab = open_page(masquerade, device: :finger)
  tab.click("Start the music")
  wait(time_until(:masquerade, round: 1, act: :whispering, percent: 50))
  tab.press("e")
  wait_for_silence(tab)
  expect reminder_line(tab) == "You last pointed at Esme, in round 1."
  expect tab.texts(css(".name-plate")) == ["Esme"]
}

test "the light that a tap leaves on a mask doesn't follow her to the question" {
  set_time_limit(120s)
  tab = open_page(masquerade, device: :finger)
  tab.tap("Start the music")
  wait(time_until(:masquerade, round: 1, act: :whispering, percent: 50))
  tab.tap(css("{nth_guest(esme)} .body"))
  expect tab.count(css(".guest:hover")) == 1
  wait_for_silence(tab)
  expect tab.texts(css(".guest:hover .name")) == []
}

test "the ring of a last-moment tap goes as the masks come off" {
  set_time_limit(120s)
  tab = open_page(masquerade, device: :finger)
  tab.tap("Start the music")
  wait(music_length(:masquerade) - 100ms)
  tab.tap(css("{nth_guest(0)} .body"))
  expect tab.count(css(".ring")) == 1 and not has_stopped(tab)
  wait(600ms)
  expect has_stopped(tab) and receipt(tab) == "Noted."
  expect tab.count(css(".ring")) == 0
}

test "whichever mask is tapped, and whenever, the question is the same and picks nobody out" {
  set_time_limit(120s)
  occasion = each(Occasion.all.filter(occasion => occasion.twist == :masked))
  moment = each(music_length(occasion) / 2, music_length(occasion) - 100ms)
  seen = [0, occasion.guest_count - 1].map(index => {
    tab = open_page("/?party={occasion.name}&seed=1", device: :finger, browser: "phone {index}")
    tab.tap("Start the music")
    wait(moment)
    tab.tap(css("{nth_guest(index)} .body"))
    expect tab.count(css(".ring")) == 1 and not has_stopped(tab)
    wait(music_length(occasion) - moment + 500ms)
    expect has_stopped(tab) and tab.count(css(".name-plate, .ring, .guest:hover")) == 0
    at_question = appearance(tab)
    tab.close()
    at_question
  })

  expect seen[0] == seen[1]
}

test "a right point that can't be fitted after a wrong one is put down to masks before then" {
  tab = open_page(masquerade)
  tab.click("Start the music")
  wait(time_until_heard(:masquerade, round: 2))
  tab.press("d")
  wait(time_until_heard(:masquerade, round: 3) - time_until_heard(:masquerade, round: 2))
  tab.press("b")
  finish(tab, "Ada")
  expect heading(tab) == "Not Ada. Cleo has it."
  expect detail(tab)
    == "No slips explain your choosing Basil in round 3. That point was right, but an earlier one wasn’t. Perhaps you mixed up two masks before then."
  expect tab.count(css(".timeline .point")) == 2
  expect tab.texts(css(".band:has(.point.wrong) .number")) == ["2"]
  expect tab.texts(css(".band:has(.point.right) .number")) == ["3"]
  tab.click("Watch it again")
  expect rounds_replayed(tab) == "2 3"
}
