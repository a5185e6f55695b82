import test_tabs { BrowserTab, css, wait }
import ./host
import ./moments { replay_time_until, round_length, time_until }
import ./player { FakeSpeakers, finish, open_page }
import ./screen { expect_room_in_sight }
import ./speakers { Speakers }

with test_tabs, Speakers = FakeSpeakers {}

const badges = ".room .bubble, .room .ear"

fn covers(tab: BrowserTab, above: Str, below: Str) -> Bool {
  under = tab.bounding_boxes(css(below))
  tab.bounding_boxes(css(above)).any(box => under.any(other => box.overlaps(other)))
}

// The two windows of a pair share a floor, so one party can be looked at in both.
const window_pairs = [[(1280, 800), (568, 320)], [(390, 800), (320, 568)]]

fn expect_clear_in(tab: BrowserTab, windows: [(Int, Int)], marks: Str, mark_count: Int) {
  expect tab.count(css(marks)) == mark_count
  has_caption = tab.count(css(".caption p")) > 0
  for (width, height) in windows {
    tab.resize(width, height)
    expect not covers(tab, marks, ".name")
    if has_caption { expect not covers(tab, ".caption p", badges) }
  }
}

// Plays a whole party, answers wrongly, and replays each round, with a look at every standstill.
test "in 20 Embassy Balls in four windows, no mark covers a name and no caption a badge" {
  set_time_limit(120s)
  seed = each(0..20)
  windows = each(window_pairs)
  tab = open_page("/?party=embassy&seed={seed}")
  tab.set_frame_rate(4)
  expect_clear_in(tab, windows, ".tag", 1)
  tab.click("Start the music")
  first_look = time_until(:embassy, round: 1, act: :whispering, percent: 80)
  for round in 1..=10 {
    wait(if round == 1 { first_look } else { round_length(:embassy) })
    expect_clear_in(tab, windows, badges, 8)
  }

  finish(tab, wrong_answer(seed))
  expect_clear_in(tab, windows, ".tag", 2)
  for _ in 0..10 {
    tab.press("right")
    wait(replay_time_until(:embassy, round: 1, act: :parting, percent: 0))
    expect tab.count(css(".caption p")) > 0
    expect_clear_in(tab, windows, badges, 8)
  }
}

fn wrong_answer(seed: Int) -> Text {
  if host.arrange(:embassy, u32(seed)).last_keeper() == 0 { "Basil" } else { "Ada" }
}

// The slip is in round 2, so every later caption has two parts.
fn answer_with_an_early_mistake() -> BrowserTab {
  tab = open_page("/?party=embassy&seed=11")
  tab.click("Start the music")
  finish(tab, "Ada")
  tab
}

// These fall on both sides of each size at which the layout changes.
const window_widths: List<Int> = [320, 360, 412, 559, 568, 640, 641, 844, 940, 960, 1400]
const window_heights: List<Int> = [320, 390, 480, 481, 568, 700, 900]

test "in any window, a two-part caption ends above every badge, and the room is still in sight" {
  set_time_limit(5m)
  tab = answer_with_an_early_mistake()
  for height in window_heights {
    for width in window_widths {
      if width < 568 and height < 480 { continue }
      tab.resize(width, height)
      tab.press_in(css(".band:nth-of-type(4)"), "enter")
      wait(2s)
      lines = tab.bounding_boxes(css(".caption p"))
      expect lines.size == 2 and lines[0].y >= 0.0
      expect tab.bounding_boxes(css(badges)).all(badge => badge.y >= lines[1].y + lines[1].height)
      expect not covers(tab, badges, ".name")
      expect_room_in_sight(tab, (width, height))

      // Someone is whispering in the back row.
      room = tab.bounding_box(css(".room"))
      expect tab.bounding_boxes(css(badges)).any(badge => badge.y < room.y + room.height / 5.0)
    }
  }
}

test "a caption that appears at the top of the page doesn't push the room out of the window" {
  set_time_limit(5m)
  tab = answer_with_an_early_mistake()
  for (width, height) in [(320, 480), (568, 320), (620, 320), (640, 320), (660, 320), (700, 320)] {
    tab.resize(width, height)
    tab.focus("Challenge a friend")
    tab.press("left")
    wait(2s)
    expect tab.count(css(".caption p")) == 2
    expect_room_in_sight(tab, (width, height))
    tab.press("p")
    wait(2s)
    expect tab.count(css(".caption p")) == 0
  }
}
