// Nothing that the player begins during the music may end as her answer.
import test_tabs { BrowserTab, css, wait }
import ./devices { Device, click_at, in_window, lift, press_at }
import ./moments { music_length }
import ./occasions { Occasion }
import ./player { FakeSpeakers, open_page }
import ./screen { has_stopped, heading, middle_of }
import ./speakers { Speakers }

with test_tabs, Speakers = FakeSpeakers {}

// A finger is on a phone, and a mouse on a laptop.
fn play_until_last_moment(occasion: Occasion, device: Device) -> BrowserTab {
  window = if device == :finger { (390, 844) } else { (1280, 800) }
  tab = open_page("/?party={occasion.name}&seed=3", device: device, window: window)
  tab.click("Start the music")
  wait(music_length(occasion) - 100ms)
  tab
}

fn expect_to_outlast_music_unscored(tab: BrowserTab, device: Device, place: (F64, F64)) {
  press_at(tab, in_window(tab, place), device: device)
  expect not has_stopped(tab)
  wait(600ms)
  expect has_stopped(tab)
  lift(tab, device: device)
  wait(1s)
  expect has_stopped(tab) and tab.texts(css(".score")) == []
}

test "at The Morning After, a press that outlasts the music leaves the question open" {
  set_time_limit(120s)
  device = each(Device.all)
  tab = play_until_last_moment(:morning, device)
  cleo = middle_of(tab.bounding_box(css(".name", text: "Cleo")))
  expect_to_outlast_music_unscored(tab, device, cleo)
  esme = middle_of(tab.bounding_box(css(".name", text: "Esme")))
  click_at(tab, in_window(tab, esme), device: device)
  expect heading(tab) == "Yes, Esme has it!" and tab.texts(css(".score")) == ["1 of 1 right"]
}

test "a finger that's resting below the prompt doesn't choose the button that appears under it" {
  set_time_limit(120s)
  tab = play_until_last_moment(:garden, :finger)
  guide = tab.bounding_box(css(".guide"))
  expect_to_outlast_music_unscored(tab, :finger, (guide.x + 60.0, guide.y + 60.0))
  tab.tap(css(".suspects button", text: "Felix"))
  expect heading(tab) == "Not Felix. Esme has it."
}

// A first go at the party finds where the answers will be, and the second presses there too soon.
test "wherever an answer will be, a press there only gives it if it began at the question" {
  set_time_limit(120s)
  occasion = each(Occasion.garden, :masquerade, :morning)
  device = each(Device.all)
  scout = play_until_last_moment(occasion, device)
  wait(600ms)
  expect has_stopped(scout)
  target = each(".guest .body", ".suspects button")
  boxes = scout.bounding_boxes(css(target))
  place = middle_of(boxes[boxes.size - 1])
  scout.close()

  tab = play_until_last_moment(occasion, device)
  expect_to_outlast_music_unscored(tab, device, place)
  click_at(tab, in_window(tab, place), device: device)
  expect tab.texts(css(".score")).size == 1
}

test "the keys can still choose an answer's button after a press that outlasted the music" {
  set_time_limit(120s)
  tab = play_until_last_moment(:garden, :mouse)
  expect_to_outlast_music_unscored(tab, :mouse, middle_of(tab.bounding_box(css(".room"))))
  tab.press_in(css(".suspects button", text: "Esme"), each("enter", "space"))
  expect heading(tab) == "Yes, Esme has it!"
}
