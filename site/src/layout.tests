// Turning a phone.
import test_tabs { BrowserTab, css, wait }
import ./occasions { Occasion }
import ./player { FakeSpeakers, name_guest, open_page, wait_for_silence }
import ./screen { feet_of_all, heading }
import ./speakers { Speakers }

with test_tabs, Speakers = FakeSpeakers {}

// The phone starts upright.
fn turn_phone(tab: BrowserTab, turns: Int) {
  (width, height) = if turns % 2 == 0 { (390, 740) } else { (844, 340) }
  tab.resize(width, height)
  wait(1s)
}

test "turning a phone either way costs no whisper, and moves no masked guest before the answer" {
  set_time_limit(120s)
  occasion = each(Occasion.all)
  first_turn = each(0, 1)
  tab = open_page("/?party={occasion.name}&seed=2")
  tab.set_frame_rate(4)
  turn_phone(tab, first_turn)
  tab.click("Start the music")
  for turn in 1..=5 {
    if turn < 5 { wait(4s) } else { wait_for_silence(tab) }
    before = feet_of_all(tab)
    turn_phone(tab, first_turn + turn)
    if occasion.twist == :masked { expect feet_of_all(tab) == before }
    if turn < 5 { expect heading(tab) == "The band is waiting." }
    tab.press("p")
  }

  name_guest(tab, "Ada")
  expect tab.count(css(".room.{if first_turn == 0 { "wide" } else { "tall" }}")) == 1
}
