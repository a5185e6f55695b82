import test_tabs { BoundingBox, BrowserTab, css, wait }
import ./player { FakeSpeakers, name_guest, open_page, wait_for_silence }
import ./speakers { Speakers }

with test_tabs, Speakers = FakeSpeakers {}

const badges = ".room .bubble, .room .ear"

fn covers(tab: BrowserTab, above: Str, below: Str) -> Bool {
  under = tab.bounding_boxes(css(below))
  tab.bounding_boxes(css(above)).any(box => under.any(other => box.overlaps(other)))
}

fn start_embassy_ball(seed: Int, width: Int, height: Int) -> BrowserTab {
  tab = open_page("/?party=embassy&seed={seed}")
  tab.resize(width, height)
  tab.click("Start the music")
  tab
}

test "no bubble hides a name on a laptop" {
  tab = start_embassy_ball(11, 1280, 800)
  wait(5800ms)
  expect not covers(tab, badges, ".name")
}

test "no tag clips a name on a phone" {
  set_time_limit(120s)
  tab = start_embassy_ball(11, 390, 800)
  wait_for_silence(tab)
  name_guest(tab, "Ada")
  expect not covers(tab, ".tag", ".name")
}

test "a replay's caption covers no badge on a small phone that's on its side" {
  set_time_limit(120s)
  tab = start_embassy_ball(11, 568, 320)
  wait_for_silence(tab)
  name_guest(tab, "Iris")
  tab.click(css(".band:nth-of-type(5)"))
  wait(4s)
  expect tab.count(css(".caption p")) == 2
  expect not covers(tab, ".caption p", badges)
}
