// What a press of a mouse or a finger is taken to mean: a point, the answer or nothing.
import test_tabs { BrowserTab, css, wait }
import ./cast { name_of }
import ./devices { Device, click_at, in_room, in_window, lift, on_chest, press_at }
import ./host
import ./moments { music_length, time_until, time_until_heard }
import ./occasions { Occasion }
import ./player {
  FakeSpeakers, finish, open_game, open_page, play_attentively, pointing_party,
  start_pointing_party,
}
import ./screen { detail, feet_of, has_stopped, heading, holder_of, middle_of, place_of }
import ./speakers { Speakers }

with test_tabs, Speakers = FakeSpeakers {}

fn ringed(tab: BrowserTab) -> Text { holder_of(tab, ".ring", height: 0.0) }

test "in a pair, a click on either guest, or just beside her, points at her" {
  set_time_limit(120s)
  (width, height) = each((1280, 800), (360, 640))
  tab = open_page(pointing_party)
  tab.resize(width, height)
  tab.click("Start the music")
  wait(time_until_heard(:garden, round: 2))
  tab.press("p")
  (dev, felix) = (feet_of(tab, "Dev"), feet_of(tab, "Felix"))
  expect (dev.0 - felix.0).abs() == 66.0
  inward = if dev.0 < felix.0 { 1.0 } else { -1.0 }

  // These are a name, legs, a chest, the sides that face in and out, a face, and the air around.
  spots = [
    (0.0, 22.0), (0.0, -8.0), (0.0, -55.0), (20.0, -45.0), (-20.0, -45.0), (16.0, -94.0),
    (-48.0, -60.0), (28.0, -20.0),
  ]
  for (across, down) in spots {
    click_at(tab, in_room(dev.0 + inward * across, dev.1 + down))
    expect ringed(tab) == "Dev"
    click_at(tab, in_room(felix.0 - inward * across, felix.1 + down))
    expect ringed(tab) == "Felix"
  }

  // Dev leans so far that part of his face is nearer to Felix's feet than to his own.
  click_at(tab, in_room(dev.0 + inward * 36.0, dev.1 - 92.0))
  expect ringed(tab) == "Dev"
  wait(999ms)
  click_at(tab, in_room(40.0, 40.0))
  expect ringed(tab) == "nobody" and heading(tab) == "The band is waiting."
  tab.press("p")
  finish(tab, "Esme")
  expect detail(tab).ends_with("in round 2 you pointed at Dev, and Felix had it.")
}

test "a guest who walks out from under a finger or a mouse is the one who's pointed at" {
  set_time_limit(120s)
  device = each(Device.all)
  tab = start_pointing_party(device: device)

  // Dev sets off for Felix in round 2, which is still in time for round 1.
  pressed_at = time_until(:garden, round: 2, act: :approaching, percent: 25)
  wait(pressed_at)
  (x, y) = feet_of(tab, "Dev")
  press_at(tab, on_chest((x, y)), device: device)
  wait(time_until(:garden, round: 2, act: :whispering, percent: 0) - pressed_at)
  later = feet_of(tab, "Dev")
  expect (later.0 - x).hypot(later.1 - y) > 112.0
  lift(tab, device: device)
  expect place_of(tab, ".ring") == (x, y)
  finish(tab, "Basil")
  expect detail(tab)
    == "One slip fits your points. Perhaps you missed Basil’s whisper to Esme in round 5."
}

test "a click on a speaker is left out if it came down as she walked over, whenever it's lifted" {
  set_time_limit(120s)
  tab = start_pointing_party()
  pressed_at = time_until(:garden, round: 2, act: :whispering, percent: 0)
  wait(pressed_at)
  dev = feet_of(tab, "Dev")
  press_at(tab, on_chest(dev))
  wait(time_until(:garden, round: 2, act: :parting, percent: 0) - pressed_at)
  lift(tab)
  expect place_of(tab, ".ring") == dev
  finish(tab, "Esme")
  expect tab.texts(css(".lapse")) == [] and tab.count(css(".timeline .point")) == 0
}

test "a touch that turns into a scroll isn't a point, and nor is a right click" {
  tab = start_pointing_party(device: :finger)
  wait(time_until(:garden, round: 1, act: :whispering, percent: 50))
  tab.press("p")
  press_at(tab, on_chest(feet_of(tab, "Cleo")), device: :finger)
  tab.cancel_touch()
  tab.right_click(css(".name", text: "Cleo"))
  expect ringed(tab) == "nobody"
  tab.tap(css(".name", text: "Cleo"))
  expect ringed(tab) == "Cleo"
}

test "a finger on a guest still points at her, if another comes down outside the room meanwhile" {
  set_time_limit(120s)
  tab = start_pointing_party(device: :finger)
  wait(time_until(:garden, round: 1, act: :whispering, percent: 50))
  tab.press("p")
  press_at(tab, on_chest(feet_of(tab, "Cleo")), device: :finger)
  tab.finger_down(css("h1"), 10.0, 10.0, finger: 2)
  tab.finger_up(finger: 2)
  expect ringed(tab) == "nobody"
  tab.finger_up()
  expect ringed(tab) == "Cleo"
}

test "a guest can be named in the room, but only once, and not before the music stops" {
  tab = open_game()
  tab.click(css(".name", text: "Ada"))
  keeper = play_attentively(tab)
  wrong = if keeper == "Ada" { "Basil" } else { "Ada" }
  tab.click(css(".name", text: wrong))
  tab.click(css(".name", text: keeper))
  expect heading(tab) == "Not {wrong}. {keeper} has it."
  expect tab.texts(css(".tag")) == ["has the secret", "your answer"]
  expect holder_of(tab, ".tag:not(.gold)", height: 152.0) == wrong
  expect tab.count(css(".confetti")) == 0
  expect not tab.is_visible("Next party") and tab.is_visible("Play again")
}

// Nothing that the player begins during the music may end as her answer.

// A finger is on a phone, and a mouse on a laptop.
fn play_until_last_moment(occasion: Occasion, device: Device) -> BrowserTab {
  window = if device == :finger { (390, 844) } else { (1280, 800) }
  tab = open_page("/?party={occasion.name}&seed=3", device: device, window: window)
  tab.click("Start the music")
  wait(music_length(occasion) - 100ms)
  tab
}

fn expect_to_outlast_music_unscored(tab: BrowserTab, device: Device, place: (F64, F64)) {
  press_at(tab, in_window(tab, place), device: device)
  expect not has_stopped(tab)
  wait(600ms)
  expect has_stopped(tab)
  lift(tab, device: device)
  wait(1s)
  expect has_stopped(tab) and tab.texts(css(".score")) == []
}

test "at The Morning After, a press that outlasts the music leaves the question open" {
  set_time_limit(120s)
  device = each(Device.all)
  tab = play_until_last_moment(:morning, device)
  cleo = middle_of(tab.bounding_box(css(".name", text: "Cleo")))
  expect_to_outlast_music_unscored(tab, device, cleo)
  esme = middle_of(tab.bounding_box(css(".name", text: "Esme")))
  click_at(tab, in_window(tab, esme), device: device)
  expect heading(tab) == "Yes, Esme has it!" and tab.texts(css(".score")) == ["1 of 1 right"]
}

test "a finger that's resting below the prompt doesn't choose the button that appears under it" {
  set_time_limit(120s)
  tab = play_until_last_moment(:garden, :finger)
  guide = tab.bounding_box(css(".guide"))
  expect_to_outlast_music_unscored(tab, :finger, (guide.x + 60.0, guide.y + 60.0))
  tab.tap(css(".suspects button", text: "Felix"))
  expect heading(tab) == "Not Felix. Esme has it."
}

// A first go at the party finds where the answers will be, and the second presses there too soon.
test "wherever an answer will be, a press there only gives it if it began at the question" {
  set_time_limit(120s)
  occasion = each(Occasion.garden, :masquerade, :morning)
  device = each(Device.all)
  scout = play_until_last_moment(occasion, device)
  wait(600ms)
  expect has_stopped(scout)
  (target, label) = each((".guest .body", ".guest .name"), (".suspects button", ".suspects button"))
  name = scout.texts(css(label)).last() else panic("there's nobody to choose")
  boxes = scout.bounding_boxes(css(target))
  place = middle_of(boxes[boxes.size - 1])
  scout.close()

  tab = play_until_last_moment(occasion, device)
  expect_to_outlast_music_unscored(tab, device, place)
  click_at(tab, in_window(tab, place), device: device)
  expect tab.texts(css(".score")).size == 1
  keeper = name_of(host.arrange(occasion, 3).last_keeper())
  expect heading(tab)
    == if name == keeper { "Yes, {name} has it!" } else { "Not {name}. {keeper} has it." }
}

test "the keys can still choose an answer's button after a press that outlasted the music" {
  set_time_limit(120s)
  tab = play_until_last_moment(:garden, :mouse)
  expect_to_outlast_music_unscored(tab, :mouse, middle_of(tab.bounding_box(css(".room"))))
  tab.press_in(css(".suspects button", text: "Esme"), each("enter", "space"))
  expect heading(tab) == "Yes, Esme has it!"
}
