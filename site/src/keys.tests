import test_tabs { BrowserTab, css, wait }
import ./cast { Character }
import ./devices { click_at, in_room }
import ./moments { time_until, time_until_heard }
import ./occasions { Occasion }
import ./player {
  FakeSpeakers, answer_known_party, open_game, open_known_party, open_page, pointing_party,
  wait_for_silence,
}
import ./screen { detail, expect_room_in_sight, has_stopped, heading, nth_guest, reminder_line }
import ./speakers { Speakers }

with test_tabs, Speakers = FakeSpeakers {}

test "a party can be played with the keys alone" {
  tab = open_known_party()
  tab.press("enter")
  wait(time_until(:garden, round: 1, act: :parting, percent: 20))
  tab.press("a")
  tab.press("right")
  tab.press("p")
  expect heading(tab) == "The band is waiting."
  tab.press("m")
  expect tab.is_visible("Turn the sound on")
  tab.press("p")
  wait_for_silence(tab)

  // Jude isn't at this party.
  tab.press("j")
  tab.press("p")
  tab.press("c")
  expect heading(tab) == "Yes, Cleo has it!"
}

test "the arrow keys step through the rounds, and stop at each end" {
  tab = answer_known_party("Cleo")
  var shown = List<Text>()
  for key in ["left", "right", "left", "left", "left", "left", "left", "left", "right"] {
    tab.press(key)
    shown.append(tab.texts(css("[aria-current=step] .number")))
  }

  expect shown.join("") == "665432112"
}

test "the party waits while the list of keys is open" {
  tab = open_game()
  tab.click("Start the music")
  wait(time_until(:tea, round: 1, act: :whispering, percent: 10))
  tab.press("?")
  wait(60s)
  expect tab.is_visible("Replay the next round")
  tab.click("Close")
  expect detail(tab) == "Round 1 of 8" and tab.is_visible("Carry on")
}

// The arrows are left out, since holding one runs through the rounds.
test "a key that's held acts once, as it goes down, even if the game moves on under it" {
  set_time_limit(120s)
  key = each("p", "m", "a", "?", "enter", "space")
  tab = open_game()
  tab.click("Start the music")
  wait(time_until(:tea, round: 1, act: :whispering, percent: 10))
  tab.key_down(key)
  for pause in [0s, 0s, 40s, 0s] {
    wait(pause)
    before = tab.screen()
    tab.key_repeat(key)
    expect tab.screen() == before
  }

  tab.key_up(key)
  if key == "p" { expect heading(tab) == "The band is waiting." }
}

test "holding an arrow runs through the rounds" {
  tab = answer_known_party("Cleo")
  tab.key_down("right")
  for _ in 0..2 { tab.key_repeat("right") }
  expect tab.texts(css("[aria-current=step] .number")) == ["3"]
}

test "Shift with A names Ada, and ? still lists the keys" {
  tab = open_known_party()
  tab.click("Start the music")
  wait_for_silence(tab)
  tab.press("?")
  expect tab.is_visible("Replay the next round")
  tab.click("Close")
  tab.press("shift+a")
  expect heading(tab) == "Not Ada. Cleo has it."
}

test "every guest is named by her initial, with Shift or without, unless Alt is held" {
  set_time_limit(120s)
  name = each(Character.all).title
  initial = name[..1].lower_ascii()
  key = each(initial, "shift+{initial}")
  tab = open_page("/?party=embassy&seed=2")
  tab.set_frame_rate(4)
  tab.click("Start the music")
  tab.press(key)
  wait_for_silence(tab)
  for held in ["alt", "alt+shift"] { tab.press("{held}+{initial}") }
  expect has_stopped(tab)
  tab.press(key)
  expect heading(tab).starts_with("Not {name}.") or heading(tab) == "Yes, {name} has it!"
}

const small_window = (900, 700)

test "Space pauses and carries on after a click on a guest, and answers nothing" {
  set_time_limit(120s)
  tab = open_page(pointing_party)
  tab.resize(small_window.0, small_window.1)
  tab.click("Start the music")
  wait(time_until_heard(:garden, round: 1))
  tab.click(css(".name", text: "Dev"))
  tab.press("space")
  wait(1s)
  expect heading(tab) == "The band is waiting."
  expect_room_in_sight(tab, small_window)
  expect reminder_line(tab) == "You last pointed at Dev, in round 1."
  tab.click(css(".name", text: "Felix"))
  tab.press("space")
  expect heading(tab) == "Follow the secret…"
  wait_for_silence(tab)
  tab.press("space")
  expect has_stopped(tab)
}

const bare_floor = in_room(40.0, 400.0)

fn click_guest(tab: BrowserTab) { tab.click(css("{nth_guest(0)} .body")) }

// Holds Space for long enough to repeat, and returns whether the guests are then moving.
fn hold_space(tab: BrowserTab) -> Bool {
  tab.key_down("space")
  tab.key_repeat("space")
  tab.key_up("space")
  wait(400ms)
  expect_room_in_sight(tab, small_window)
  tab.count(css("button", text: "Pause")) > 0
}

test "wherever the room is clicked, Space pauses and carries on, until another button is chosen" {
  set_time_limit(120s)
  occasion = each(Occasion.all)
  tab = open_page("/?party={occasion.name}&seed=3")
  tab.resize(small_window.0, small_window.1)
  tab.click("Start the music")
  for is_guest in [true, false] {
    for is_running in [false, true] {
      if is_guest { click_guest(tab) } else { click_at(tab, bare_floor) }
      expect hold_space(tab) == is_running
    }

    tab.press_in(if is_guest { "Turn the sound off" } else { "Turn the sound on" }, "space")
    expect tab.is_visible(if is_guest { "Turn the sound on" } else { "Turn the sound off" })
    expect heading(tab) == "Follow the secret…"
  }

  click_guest(tab)
  tab.set_frame_rate(4)
  wait_for_silence(tab)
  tab.press("space")
  click_at(tab, bare_floor)
  tab.press("space")
  expect has_stopped(tab)
}

test "after a click in the room, Space pauses the example and a replay too" {
  set_time_limit(120s)
  is_example = each(true, false)
  tab = if is_example { open_page("/") } else { answer_known_party("Cleo") }
  tab.resize(small_window.0, small_window.1)
  if not is_example { tab.click("Replay") }
  click_at(tab, bare_floor)
  expect not hold_space(tab)
  expect hold_space(tab)
}
