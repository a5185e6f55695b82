// Pointing with a mouse or a finger. Most of these need Chromium, to say what's under the pointer.
import test_tabs { BrowserTab, css, open_blank_tab, wait }
import ./player {
  FakeSpeakers, garden_bar, name_guest, open_page, start_pointing_party, wait_for_silence,
}
import ./screen { detail, feet_of, has_stopped, heading, holder_of, place_of }
import ./speakers { Speakers }

with test_tabs, Speakers = FakeSpeakers {}

fn click_at(tab: BrowserTab, x: F64, y: F64) {
  tab.point_at(css(".room"), x, y)
  tab.pointer_down()
  tab.pointer_up()
}

fn ringed(tab: BrowserTab) -> Text { holder_of(tab, ".ring", height: 0.0) }

test "in a pair, a click on either guest, or just beside her, points at her" {
  set_time_limit(120s)
  (width, height) = each((1280, 800), (360, 640))
  tab = open_page("/?party=garden&seed=3")
  tab.resize(width, height)
  tab.click("Start the music")
  wait(garden_bar * 41 / 6)
  tab.press("p")
  (dev, felix) = (feet_of(tab, "Dev"), feet_of(tab, "Felix"))
  expect (dev.0 - felix.0).abs() == 66.0
  inward = if dev.0 < felix.0 { 1.0 } else { -1.0 }

  // These are a name, legs, a chest, the sides that face in and out, a face, and the air around.
  spots = [
    (0.0, 22.0), (0.0, -8.0), (0.0, -55.0), (20.0, -45.0), (-20.0, -45.0), (16.0, -94.0),
    (-48.0, -60.0), (28.0, -20.0),
  ]
  for (across, down) in spots {
    click_at(tab, dev.0 + inward * across, dev.1 + down)
    expect ringed(tab) == "Dev"
    click_at(tab, felix.0 - inward * across, felix.1 + down)
    expect ringed(tab) == "Felix"
  }

  // Dev leans so far that part of his face is nearer to Felix's feet than to his own.
  click_at(tab, dev.0 + inward * 36.0, dev.1 - 92.0)
  expect ringed(tab) == "Dev"
  wait(999ms)
  click_at(tab, 40.0, 40.0)
  expect ringed(tab) == "nobody" and heading(tab) == "The band is waiting."
  tab.press("p")
  wait_for_silence(tab)
  name_guest(tab, "Esme")
  expect detail(tab).ends_with("in round 2 you pointed at Dev, and Felix had it.")
}

test "a guest who walks out from under a finger or a mouse is the one who's pointed at" {
  set_time_limit(120s)
  is_finger = each(true, false)
  tab = open_blank_tab()
  if is_finger { tab.add_touch_screen() }
  tab.visit("/?party=garden&seed=3")
  tab.set_frame_rate(5)
  tab.click("Start the music")

  // Dev sets off for Felix in round 2, which is still in time for round 1.
  wait(garden_bar * 21 / 4)
  (x, y) = feet_of(tab, "Dev")
  if is_finger {
    tab.finger_down(css(".room"), x, y - 55.0)
  } else {
    tab.point_at(css(".room"), x, y - 55.0)
    tab.pointer_down()
  }

  wait(garden_bar * 3 / 4)
  later = feet_of(tab, "Dev")
  expect (later.0 - x).hypot(later.1 - y) > 112.0
  if is_finger { tab.finger_up() } else { tab.pointer_up() }
  expect place_of(tab, ".ring") == (x, y)
  wait_for_silence(tab)
  name_guest(tab, "Basil")
  expect detail(tab)
    == "One slip fits your points. Perhaps you missed Basil’s whisper to Esme in round 5."
}

test "a click on a speaker is left out if it came down as she walked over, whenever it's lifted" {
  set_time_limit(120s)
  tab = start_pointing_party()
  wait(garden_bar * 6)
  (x, y) = feet_of(tab, "Dev")
  tab.point_at(css(".room"), x, y - 55.0)
  tab.pointer_down()
  wait(garden_bar)
  tab.pointer_up()
  expect place_of(tab, ".ring") == (x, y)
  wait_for_silence(tab)
  name_guest(tab, "Esme")
  expect tab.texts(css(".lapse")) == [] and tab.count(css(".timeline .point")) == 0
}

test "a touch that turns into a scroll isn't a point, and nor is a right click" {
  tab = open_blank_tab()
  tab.add_touch_screen()
  tab.visit("/?party=garden&seed=3")
  tab.set_frame_rate(5)
  tab.click("Start the music")
  wait(garden_bar * 7 / 2)
  tab.press("p")
  (x, y) = feet_of(tab, "Cleo")
  tab.finger_down(css(".room"), x, y - 55.0)
  tab.cancel_touch()
  tab.right_click(css(".name", text: "Cleo"))
  expect ringed(tab) == "nobody"
  tab.tap(css(".name", text: "Cleo"))
  expect ringed(tab) == "Cleo"
}

test "a finger on a guest still points at her, if another comes down outside the room meanwhile" {
  set_time_limit(120s)
  tab = open_blank_tab()
  tab.add_touch_screen()
  tab.visit("/?party=garden&seed=3")
  tab.set_frame_rate(5)
  tab.click("Start the music")
  wait(garden_bar * 7 / 2)
  tab.press("p")
  (x, y) = feet_of(tab, "Cleo")
  tab.finger_down(css(".room"), x, y - 55.0)
  tab.finger_down(css("h1"), 10.0, 10.0, finger: 2)
  tab.finger_up(finger: 2)
  expect ringed(tab) == "nobody"
  tab.finger_up()
  expect ringed(tab) == "Cleo"
}

test "a press that outlasts the music isn't taken for the answer" {
  set_time_limit(120s)
  tab = start_pointing_party()
  wait(garden_bar * 20 - 300ms)
  (x, y) = feet_of(tab, "Cleo")
  tab.point_at(css(".room"), x, y - 55.0)
  tab.pointer_down()
  expect not has_stopped(tab)
  wait_for_silence(tab)
  tab.pointer_up()
  expect has_stopped(tab) and feet_of(tab, "Cleo") == (x, y)
  click_at(tab, x, y - 55.0)
  expect heading(tab) == "Not Cleo. Esme has it."
}

test "a click on a masked guest shows a ring and no name, and counts for whoever she is" {
  set_time_limit(120s)
  tab = open_page("/?party=masquerade&seed=0")
  (x, letter_y) = place_of(tab, ".secret")
  tab.click("Start the music")
  wait(3600ms)
  click_at(tab, x, letter_y)
  expect place_of(tab, ".ring") == (x, letter_y + 36.0) and tab.count(css(".name")) == 0
  wait_for_silence(tab)
  name_guest(tab, "Ada")
  expect tab.name_of(css(".band:nth-of-type(1)")).ends_with("You pointed at Esme, which was right.")
}
