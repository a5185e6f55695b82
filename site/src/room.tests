import test_tabs { BrowserTab, css, wait }
import ./player { FakeSpeakers, name_guest, open_page }
import ./speakers { Speakers }

with test_tabs, Speakers = FakeSpeakers {}

fn expect_room_in_window(tab: BrowserTab, height: Int) {
  room = tab.bounding_box(css(".room"))
  expect room.y >= -1.0 and room.y + room.height <= F64(height)
  expect not tab.overflows_horizontally(css("html"))
}

test "the whole room is in sight while the music plays, and in a replay" {
  set_time_limit(120s)
  (width, height) = each((360, 740), (844, 390), (1280, 640))
  tab = open_page("/?party=tea&seed=2")
  tab.resize(width, height)
  tab.click("Start the music")
  wait(1s)
  expect_room_in_window(tab, height)
  wait(25s)
  name_guest(tab, "Ada")
  tab.click(css(".band:nth-of-type(5)"))
  wait(1s)
  expect_room_in_window(tab, height)
}
