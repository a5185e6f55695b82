// What the page shows, and where, for the page tests.
import test_tabs { BoundingBox, BrowserTab, css }

pub fn heading(tab: BrowserTab) -> Text { tab.texts(css("#situation h2")).join("") }

pub fn detail(tab: BrowserTab) -> Text { tab.texts(css("#situation p")).join("") }

pub fn has_stopped(tab: BrowserTab) -> Bool { heading(tab).starts_with("The music has stopped") }

pub fn reminder_line(tab: BrowserTab) -> Text {
  tab.texts(css("#situation h2 + #reminder")).join("")
}

pub fn receipt(tab: BrowserTab) -> Text { tab.texts(css(".receipt[role=status]")).join("") }

pub fn caption(tab: BrowserTab) -> List<Text> { tab.texts(css(".caption p")) }

// All that's written or given to a screen reader, and how many of each thing are drawn.
pub fn appearance(tab: BrowserTab) -> Text {
  parts = ["*", "[class]", "[style]", ".ring", ".name", ".name-plate"]
  counts = parts.map(part => "{tab.count(css(part))}")
  ([tab.screen()] + tab.texts(css("[role=status], [aria-live]")) + counts).join("\n")
}

// A window is given by its width and its height.
pub fn expect_in_sight(tab: BrowserTab, target: Str, window: (Int, Int)) {
  box = tab.bounding_box(target)
  expect box.x >= 0.0 and box.x + box.width <= F64(window.0)
  expect box.y >= -1.0 and box.y + box.height <= F64(window.1)
}

// The room also has to be large enough to watch.
pub fn expect_room_in_sight(tab: BrowserTab, window: (Int, Int)) {
  expect_in_sight(tab, css(".room"), window)
  room = tab.bounding_box(css(".room"))
  expect max(room.width, room.height) >= 250.0
  expect not tab.overflows_horizontally(css("html"))
}

pub fn middle_of(box: BoundingBox) -> (F64, F64) {
  (box.x + box.width / 2.0, box.y + box.height / 2.0)
}

// Where something is in its drawing. For a guest, that's where her feet are.
pub fn place_of(tab: BrowserTab, selector: Str) -> (F64, F64) {
  place = tab.attribute(css(selector), "transform") else panic("{selector} isn't drawn")
  numbers = place.replace("translate(", "").replace(")", "").words().list()
  [x, y] = numbers.filter_map(number => number.to_float()) else panic("{place} isn't a place")
  (x, y)
}

// A selector for a guest, counting from 0 at the back of the room. The ballroom is drawn first.
pub fn nth_guest(index: Int) -> Text { ".room > g.guest:nth-of-type({index + 2})" }

pub fn feet_of(tab: BrowserTab, name: Str) -> (F64, F64) {
  index = tab.texts(css(".guest .name")).find(name) else panic("{name} isn't here")
  place_of(tab, nth_guest(index))
}

pub fn feet_of_all(tab: BrowserTab) -> List<(F64, F64)> {
  List.filled_by(tab.count(css(".guest")), index => place_of(tab, nth_guest(index)))
}

// A selector for whoever is drawn with a mark, such as ".secret", that's `height` above her feet.
pub fn guest_with(tab: BrowserTab, mark: Str, height: F64 = 36.0) -> Text {
  (x, y) = place_of(tab, mark)
  ".guest[transform='translate({x.to_fixed(1)} {(y + height).to_fixed(1)})']"
}

// That guest's name. It's empty if the mark is drawn where nobody stands.
pub fn holder_of(tab: BrowserTab, mark: Str, height: F64 = 36.0) -> Text {
  if tab.count(css(mark)) == 0 { return "nobody" }
  tab.texts(css("{guest_with(tab, mark, height: height)} .name")).join(" and ")
}
