// Pressing with a mouse or a finger, for the page tests. These need Chromium, to say what's under
// the pointer.
import test_tabs { BrowserTab, css }

pub type Device = mouse | finger

// Somewhere to press, measured from the corner of an element.
pub data Spot { within: Text, x: F64, y: F64 }

// This is in the drawing's own units, as a guest's place is.
pub fn in_room(x: F64, y: F64) -> Spot { Spot { within: css(".room"), x, y } }

pub fn on_chest(feet: (F64, F64)) -> Spot { in_room(feet.0, feet.1 - 55.0) }

// This is in the window's pixels, as a bounding box is, whatever is there.
pub fn in_window(tab: BrowserTab, place: (F64, F64)) -> Spot {
  page = tab.bounding_box(css("html"))
  Spot { within: css("html"), x: place.0 - page.x, y: place.1 - page.y }
}

pub fn press_at(tab: BrowserTab, spot: Spot, device: Device = :mouse) {
  if device == :finger { return tab.finger_down(spot.within, spot.x, spot.y) }
  tab.point_at(spot.within, spot.x, spot.y)
  tab.pointer_down()
}

pub fn lift(tab: BrowserTab, device: Device = :mouse) {
  if device == :finger { tab.finger_up() } else { tab.pointer_up() }
}

pub fn click_at(tab: BrowserTab, spot: Spot, device: Device = :mouse) {
  press_at(tab, spot, device: device)
  lift(tab, device: device)
}
