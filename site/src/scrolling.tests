// The room is in sight whenever there's something to see in it.
import json
import test_tabs { BrowserTab, css, open_blank_tab, wait }
import ./moments { music_length, time_until }
import ./occasions { Occasion }
import ./player { FakeSpeakers, answer_known_party, name_guest, open_page }
import ./scores { Scores }
import ./screen { expect_in_sight, expect_room_in_sight }
import ./speakers { Speakers }

with test_tabs, Speakers = FakeSpeakers {}

test "the whole room is in sight while the music plays, and in a replay" {
  set_time_limit(120s)
  (width, height) = each((360, 740), (844, 390), (1280, 640))
  tab = open_page("/?party=tea&seed=2")
  tab.resize(width, height)
  tab.click("Start the music")
  wait(1s)
  expect_room_in_sight(tab, (width, height))
  wait(music_length(:tea) + 3s)
  name_guest(tab, "Ada")
  tab.click(css(".band:nth-of-type(8)"))
  wait(1s)
  expect_room_in_sight(tab, (width, height))
}

test "no whisper is out of the window in half a laptop's screen, or in a replay on a small phone" {
  set_time_limit(120s)
  (width, height) = each((640, 700), (375, 553))
  tab = open_page("/?party=embassy&seed=2")
  tab.resize(width, height)
  tab.click("Start the music")
  wait(time_until(:embassy, round: 1, act: :whispering, percent: 40))
  expect_room_in_sight(tab, (width, height))
  wait(music_length(:embassy))
  name_guest(tab, "Ada")
  tab.click(css(".band:nth-of-type(10)"))
  wait(4s)
  expect_room_in_sight(tab, (width, height))
  caption = tab.bounding_box(css(".caption"))
  expect tab.count(css(".caption p")) == 2 and tab.count(css(".room .bubble")) == 4
  expect tab.bounding_boxes(css(".room .bubble"))
    .all(bubble => bubble.y >= caption.y + caption.height)
}

test "the room isn't squeezed to a thumbnail on half a phone's screen" {
  tab = open_page("/?party=embassy&seed=2")
  tab.resize(360, 320)
  expect tab.bounding_box(css(".room")).width >= 280.0
}

// These fall on both sides of each size at which the layout changes.
const window_widths: List<Int> = [320, 412, 560, 640, 700, 940, 960, 1400]
const window_heights: List<Int> = [260, 330, 430, 480, 500, 560, 700, 900]

fn scroll_to_foot(tab: BrowserTab) { tab.focus(css("nav li:last-child button")) }

test "in any window, starting the music or carrying on brings the whole room into sight" {
  set_time_limit(5m)
  tab = open_page("/")
  tab.set_frame_rate(1)
  for width in window_widths {
    for height in window_heights {
      tab.resize(width, height)
      tab.press_in(css("nav li:first-child button"), "enter")
      tab.press_in("Start the music", "enter")
      expect_room_in_sight(tab, (width, height))
      if height >= 400 { expect_in_sight(tab, "Pause", (width, height)) }
      tab.press("p")
      scroll_to_foot(tab)
      tab.press("p")
      expect_room_in_sight(tab, (width, height))
    }
  }
}

test "a phone opens on the whole room, even if the button to press is below the window" {
  set_time_limit(120s)
  window = each((320, 480), (320, 568), (375, 553), (390, 664))
  tab = open_page(each("/", "/?party=masquerade&seed=2"), window: window)
  wait(500ms)
  expect_room_in_sight(tab, window)
}

// After three phones, these fall on both sides of each size at which the layout changes.
const upright_windows: List<(Int, Int)> = [
  (360, 640), (390, 664), (412, 730), (480, 640), (640, 640), (641, 641), (768, 1024), (940, 940),
  (941, 941),
]

fn expect_to_open_on(tab: BrowserTab, address: Str, button: Str, window: (Int, Int)) {
  tab.visit(address)
  wait(500ms)
  expect_room_in_sight(tab, window)
  expect_in_sight(tab, button, window)
  (room, box) = (tab.bounding_box(css(".room")), tab.bounding_box(button))
  expect max(room.width, room.height) >= 380.0
  expect box.y >= room.y + room.height
}

test "an upright window opens on the whole room and the button to press, at every occasion" {
  set_time_limit(5m)
  (width, height) = each(upright_windows)
  tab = open_blank_tab()
  tab.resize(width, height)
  tab.set_frame_rate(4)
  expect_to_open_on(tab, "/", "Join the party", (width, height))
  var scores = Scores {}
  for occasion in Occasion.all { expect scores.record(occasion, 1, false) }
  tab.store(:local, "scores", json.encode(scores))
  for occasion in Occasion.all {
    for seed in [1, 2] {
      expect_to_open_on(
        tab,
        "/?party={occasion.name}&seed={seed}",
        "Start the music",
        (width, height),
      )
      expect tab.count(css(".repeat")) == if seed == 1 { 1 } else { 0 }
    }
  }
}

// The example is this same party, so the game's occasion and seed never change.
test "in any window, choosing a waiting party's own invitation brings it into sight" {
  set_time_limit(5m)
  tab = open_page("/?party=garden&seed=1732")
  tab.set_frame_rate(4)
  for column, width in window_widths {
    for row, height in window_heights {
      tab.resize(width, height)
      if (column + row) % 2 == 0 { tab.press_in("See an example", "enter") }
      scroll_to_foot(tab)
      tab.press_in(css("nav li:nth-child(2) button"), "enter")
      expect tab.address().ends_with("seed=1732")
      expect_room_in_sight(tab, (width, height))
      if height >= 700 { expect_in_sight(tab, "Start the music", (width, height)) }
    }
  }
}

// Each takes its turn, which gives it every width and every height.
const replay_controls: List<(Text, Text)> = [
  (".band:nth-of-type(6)", "enter"),
  (".prompt button:first-child", "enter"),
  (".timeline header button", "enter"),
  ("nav li:last-child button", "p"),
  ("nav li:last-child button", "left"),
]

test "in any window, starting a replay brings the whole room into sight" {
  set_time_limit(5m)
  tab = answer_known_party("Dev")
  for column, width in window_widths {
    for row, height in window_heights {
      (control, key) = replay_controls[(column + row) % replay_controls.size]
      tab.resize(width, height)
      scroll_to_foot(tab)
      tab.press_in(css(control), key)
      expect_room_in_sight(tab, (width, height))
      tab.press("p")
    }
  }
}
