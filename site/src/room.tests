import test_tabs { BrowserTab, becomes_true, css, wait }
import ./player { FakeSpeakers, open_page }
import ./screen { middle_of }
import ./speakers { Speakers }

with test_tabs, Speakers = FakeSpeakers {}

fn middles(tab: BrowserTab, selector: Str) -> List<(F64, F64)> {
  tab.bounding_boxes(css(selector)).map(middle_of)
}

fn are_over(tab: BrowserTab, marks: Str, guests: Str) -> Bool {
  below = middles(tab, guests)
  tab.count(css(marks)) == below.size and middles(tab, marks).all(((x, y)) => {
    below.any(guest => (guest.0 - x).abs() < 12.0 and 0.0 < guest.1 - y < 100.0)
  })
}

// How far some elements are from the nearest of some others, in all.
fn gap(tab: BrowserTab, from: Str, to: Str) -> F64 {
  ends = middles(tab, to)
  middles(tab, from).sum(((x, y)) => ends.map(end => (end.0 - x).hypot(end.1 - y)).min() else 0.0)
}

test "each speaker has a bubble over her and each listener an ear, with or without masks" {
  set_time_limit(120s)
  tab = open_page("/?party={each("garden", "masquerade")}&seed=2")
  tab.click("Start the music")
  expect becomes_true(10s, () => tab.count(css(".room .bubble")) > 0)
  wait(400ms)
  tab.click("Pause")
  wait(1s)
  expect tab.count(css(".speaking .hand-at_mouth")) == 2
    and tab.count(css(".speaking .eyes-sidelong")) == 2
  expect tab.count(css(".listening .hand-on_heart")) == 2
    and tab.count(css(".listening .eyes-shut")) == 2
  expect are_over(tab, ".room .bubble text", ".speaking .target")
  expect are_over(tab, ".room .ear", ".listening .target")

  // A speaker's hand, and the point of her bubble, are on the side where her listener is.
  expect gap(tab, ".speaking .hand-at_mouth path:last-child", ".listening .target")
    < gap(tab, ".speaking .target", ".listening .target")
  expect gap(tab, ".room .bubble path", ".room .ear") < gap(tab, ".room .bubble text", ".room .ear")
}
