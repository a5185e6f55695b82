// The reminder of the player's latest point, in a pause and at the question.
import test_tabs { BrowserTab, css, wait }
import ./game { Game }
import ./moments { after_whispers, round_length, time_until, time_until_heard }
import ./player {
  FakeSpeakers, name_guest, open_page, pointing_party, start_pointing_party, wait_for_silence,
}
import ./screen {
  detail, expect_in_sight, expect_room_in_sight, has_stopped, heading, holder_of, nth_guest,
  reminder_line,
}
import ./scripts { guest }
import ./speakers { Speakers }

with test_tabs, Speakers = FakeSpeakers {}

fn expect_reminder(tab: BrowserTab, name: Str, round: Int) {
  expect reminder_line(tab) == "You last pointed at {name}, in round {round}."
  expect tab.texts(css(".name-plate")) == [name]
  expect holder_of(tab, ".name-plate", height: 0.0) == name
}

fn expect_no_reminder(tab: BrowserTab) {
  expect reminder_line(tab) == "" and not tab.screen().contains("last pointed")
  expect tab.count(css(".name-plate")) == 0
}

// Starts the pointing party, and waits for the second half of a round's whispers, counting from 1.
fn watch_until_round(round: Int) -> BrowserTab {
  tab = start_pointing_party()
  wait(time_until_heard(:garden, round: round))
  expect tab.count(css(".speaking")) == 2
  tab
}

// Waits from that moment in one round until the same moment in a later one.
fn watch_on(from_round: Int, to_round: Int) {
  wait(round_length(:garden) * (to_round - from_round))
}

pub fn reminder_of(letter: Str, round: Int) -> Reminder {
  Reminder { round, named: guest(letter), picked_out: guest(letter) }
}

test "the latest point is recalled in a pause and at the question, and at no other time" {
  var game = Game(:garden, 3)
  game.start_music()
  expect game.reminder(true) is none
  for (round, letter) in [(0, "A"), (0, "D"), (2, "B"), (5, "C")] {
    expect game.point(after_whispers(round), guest(letter))
    expect game.reminder(true) == reminder_of(letter, round) and game.reminder(false) is none
  }

  expect not game.point(after_whispers(5), guest("J"))
  game.stop_music()
  expect not game.point(after_whispers(5), guest("A"))
  expect game.reminder(each(true, false)) == reminder_of("C", 5)
  expect game.answer(guest("A"))
  expect game.reminder(true) is none
}

test "a pause recalls the latest point, whatever has been whispered since, until it's over" {
  tab = watch_until_round(1)
  tab.press("d")
  expect_no_reminder(tab)
  watch_on(from_round: 1, to_round: 3)
  tab.click("Pause")
  expect_reminder(tab, "Dev", 1)
  expect heading(tab) == "The band is waiting." and detail(tab).ends_with("Round 3 of 6")
  tab.click("Carry on")
  expect_no_reminder(tab)
  tab.hide()
  tab.show()
  expect_reminder(tab, "Dev", 1)
}

test "a point in a pause replaces the reminder at once, and it outlasts the ring" {
  tab = watch_until_round(2)
  tab.click("Pause")
  expect_no_reminder(tab)
  for name in ["Cleo", "Felix"] {
    tab.click(css(".name", text: name))
    expect_reminder(tab, name, 2)
  }

  expect tab.count(css(".ring")) == 1
  wait(1s)
  expect tab.count(css(".ring")) == 0
  expect_reminder(tab, "Felix", 2)
}

test "a point that was ignored isn't recalled" {
  tab = start_pointing_party()
  too_soon = time_until(:garden, round: 1, act: :approaching, percent: 25)
  wait(too_soon)
  tab.press("c")
  wait(time_until(:garden, round: 3, act: :whispering, percent: 25) - too_soon)
  tab.press("p")
  expect heading(tab) == "The band is waiting." and detail(tab) == "Round 3 of 6"
  expect_no_reminder(tab)
  tab.press("p")
  wait_for_silence(tab)
  expect_no_reminder(tab)
}

test "a point early in an approach is recalled as the last round's" {
  tab = start_pointing_party()
  wait(time_until(:garden, round: 3, act: :approaching, percent: 25))
  tab.press("f")
  tab.press("p")
  expect_reminder(tab, "Felix", 2)
  expect detail(tab).ends_with("Round 3 of 6")
}

test "the question's reminder answers nothing, and is gone from the verdict and the next game" {
  tab = watch_until_round(2)
  tab.press("d")
  wait_for_silence(tab)
  tab.press("enter")
  tab.press("space")
  wait(60s)
  expect has_stopped(tab)
  expect_reminder(tab, "Dev", 2)
  name_guest(tab, "Basil")
  expect detail(tab)
    == "One slip fits your points. Perhaps you missed Dev’s whisper to Felix in round 2."
  expect_no_reminder(tab)
  tab.click("Watch the slip")
  wait(1s)
  tab.click("Pause")
  expect_no_reminder(tab)
  tab.click("Play again")
  expect_no_reminder(tab)
  tab.click("Start the music")
  wait(time_until(:garden, round: 2, act: :whispering, percent: 0))
  tab.click("Pause")
  expect_no_reminder(tab)
}

test "a point in the final round is recalled, though the answer replaces it in the verdict" {
  tab = watch_until_round(2)
  tab.press("d")
  watch_on(from_round: 2, to_round: 6)
  tab.press("a")
  wait_for_silence(tab)
  expect_reminder(tab, "Ada", 6)
  name_guest(tab, "Esme")
  expect heading(tab) == "Yes, Esme has it!"
  expect tab.texts(css(".lapse"))
    == ["You lost it on the way: in round 2 you pointed at Dev, and Felix had it."]
  expect tab.count(css(".timeline .point")) == 1
}

test "the example has no reminder, and nor has The Morning After" {
  is_example = each(true, false)
  tab = open_page(if is_example { "/" } else { "/?party=morning&seed=2" })
  if not is_example { tab.click("Start the music") }
  wait(5s)
  tab.press("a")
  tab.click("Pause")
  tab.click(css(".name", text: "Basil"))
  expect_no_reminder(tab)
}

test "a screen reader hears the reminder as it appears, and from whatever has the focus" {
  tab = watch_until_round(1)
  tab.press("d")
  announced = css("#reminder[aria-live=polite]")
  expect tab.attribute(announced, "aria-atomic") == "true"
  tab.press("p")
  expect tab.texts(announced) == ["You last pointed at Dev, in round 1."]
  expect tab.is_focused(css("button[aria-describedby=reminder]"))
  tab.press("p")
  wait_for_silence(tab)
  expect tab.is_focused(css("#situation[aria-describedby=reminder]"))
}

// These are phones, upright and on their sides, and then windows on both sides of a change of
// layout.
const windows: List<(Int, Int)> = [
  (360, 640), (320, 568), (375, 553), (390, 664), (412, 730), (568, 320), (844, 390), (640, 700),
  (700, 500), (960, 560), (1280, 800),
]

fn pause_with_all_in_sight(tab: BrowserTab, window: (Int, Int)) {
  room = tab.bounding_box(css(".room"))
  tab.tap("Pause")
  wait(1s)
  expect tab.bounding_box(css(".room")) == room
  expect_room_in_sight(tab, window)
  for part in [css("#reminder"), "Carry on"] { expect_in_sight(tab, part, window) }
}

test "a pause leaves the room as it was, with the reminder and Carry on in sight" {
  set_time_limit(120s)
  window = each(windows)
  tab = open_page(pointing_party, device: :finger, window: window)
  wait(500ms)
  tab.tap("Start the music")
  wait(time_until(:garden, round: 1, act: :whispering, percent: 50))
  tab.tap(css(".name", text: "Dev"))
  pause_with_all_in_sight(tab, window)
  expect_reminder(tab, "Dev", 1)
}

test "the longest reminder fits a phone too" {
  set_time_limit(120s)
  window = each((360, 640), (320, 568))
  tab = open_page("/?party=midnight&seed=5", device: :finger, window: window)
  wait(500ms)
  tab.tap("Start the music")
  wait(time_until(:midnight, round: 12, act: :whispering, percent: 50))
  tab.tap(css("{nth_guest(9)} .body"))
  pause_with_all_in_sight(tab, window)
  expect reminder_line(tab) == "You last pointed at a mask, in round 12."
}

test "at a crowded ball, a plate holds its name, and is clear of the other names and the badges" {
  set_time_limit(120s)
  window = each((1280, 800), (360, 640))
  tab = open_page("/?party=embassy&seed=2", device: :finger, window: window)
  wait(500ms)
  tab.tap("Start the music")
  wait(time_until(:embassy, round: 1, act: :whispering, percent: 75))
  tab.press("p")
  wait(1s)
  badges = tab.bounding_boxes(css(".room .bubble, .room .ear"))
  names = tab.bounding_boxes(css(".name"))
  expect badges.size == 8 and names.size == 10
  for name in tab.texts(css(".name")) {
    tab.press(name[..1].lower_ascii())
    expect_reminder(tab, name, 1)
    plate = tab.bounding_box(css(".name-plate rect"))
    expect tab.bounding_box(css(".name-plate text")).width < plate.width
    expect names.count(other => other.overlaps(plate)) == 1
    expect not badges.any(badge => badge.overlaps(plate))
  }
}

test "a press that's lifted after a later round's point, or after the music, changes no reminder" {
  set_time_limit(120s)
  tab = watch_until_round(1)
  tab.hover(css(".name", text: "Cleo"))
  tab.pointer_down()
  watch_on(from_round: 1, to_round: 2)
  tab.press("f")
  tab.press("p")
  wait(1s)
  tab.pointer_up()
  expect tab.count(css(".ring")) == 1
  expect_reminder(tab, "Felix", 2)
  tab.press("p")
  watch_on(from_round: 2, to_round: 6)
  tab.hover(css(".name", text: "Ada"))
  tab.pointer_down()
  expect not has_stopped(tab)
  wait_for_silence(tab)
  tab.pointer_up()
  expect has_stopped(tab) and tab.count(css(".ring")) == 0
  expect_reminder(tab, "Felix", 2)
}

test "on a laptop, the question's buttons are still in sight under the reminder" {
  set_time_limit(120s)
  (width, height) = each((1280, 800), (1366, 660))
  tab = watch_until_round(1)
  tab.resize(width, height)
  tab.press("d")
  wait_for_silence(tab)
  expect_reminder(tab, "Dev", 1)
  expect_in_sight(tab, css(".suspects"), (width, height))
}
