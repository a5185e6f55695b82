// The reminder of the player's latest point, in a pause and at the question.
import test_tabs { BrowserTab, css, wait }
import ./player {
  FakeSpeakers, detail, garden_bar, has_stopped, heading, holder_of, name_guest, open_page,
  place_of, start_pointing_party, wait_for_silence,
}
import ./speakers { Speakers }

with test_tabs, Speakers = FakeSpeakers {}

fn line(tab: BrowserTab) -> Text { tab.texts(css("#situation h2 + #reminder")).join("") }

fn expect_reminder(tab: BrowserTab, name: Str, round: Int) {
  expect line(tab) == "You last pointed at {name}, in round {round}."
  expect tab.texts(css(".name-plate")) == [name]
  expect holder_of(tab, ".name-plate", height: 0.0) == name
}

fn expect_no_reminder(tab: BrowserTab) {
  expect line(tab) == "" and not tab.screen().contains("last pointed")
  expect tab.count(css(".name-plate")) == 0
}

const garden_round = garden_bar * 3

// Starts the pointing party, and waits for the middle of a round's whispers, counting from 1.
fn watch_until_round(round: Int) -> BrowserTab {
  tab = start_pointing_party()
  wait(garden_bar / 2 + garden_round * round)
  expect tab.count(css(".speaking")) == 2
  tab
}

test "a pause recalls the latest point, whatever has been whispered since, until it's over" {
  tab = watch_until_round(1)
  tab.press("d")
  expect_no_reminder(tab)
  wait(garden_round * 2)
  tab.click("Pause")
  expect_reminder(tab, "Dev", 1)
  expect heading(tab) == "The band is waiting." and detail(tab).ends_with("Round 3 of 6")
  tab.click("Carry on")
  expect_no_reminder(tab)
  tab.hide()
  tab.show()
  expect_reminder(tab, "Dev", 1)
}

test "a point in a pause replaces the reminder at once, and it outlasts the ring" {
  tab = watch_until_round(2)
  tab.click("Pause")
  expect_no_reminder(tab)
  for name in ["Cleo", "Felix"] {
    tab.click(css(".name", text: name))
    expect_reminder(tab, name, 2)
  }

  expect tab.count(css(".ring")) == 1
  wait(1s)
  expect tab.count(css(".ring")) == 0
  expect_reminder(tab, "Felix", 2)
}

test "a point that was ignored isn't recalled" {
  tab = start_pointing_party()
  wait(garden_bar * 9 / 4)
  tab.press("c")
  wait(garden_round * 2 + garden_bar)
  tab.press("p")
  expect heading(tab) == "The band is waiting." and detail(tab) == "Round 3 of 6"
  expect_no_reminder(tab)
  tab.press("p")
  wait_for_silence(tab)
  expect_no_reminder(tab)
}

test "a point early in an approach is recalled as the last round's" {
  tab = start_pointing_party()
  wait(garden_bar * 33 / 4)
  tab.press("f")
  tab.press("p")
  expect_reminder(tab, "Felix", 2)
  expect detail(tab).ends_with("Round 3 of 6")
}

test "the question's reminder answers nothing, and is gone from the verdict and the next game" {
  tab = watch_until_round(2)
  tab.press("d")
  wait_for_silence(tab)
  tab.press("enter")
  tab.press("space")
  wait(60s)
  expect has_stopped(tab)
  expect_reminder(tab, "Dev", 2)
  name_guest(tab, "Basil")
  expect detail(tab)
    == "One slip fits your points. Perhaps you missed Dev’s whisper to Felix in round 2."
  expect_no_reminder(tab)
  tab.click("Watch the slip")
  wait(1s)
  tab.click("Pause")
  expect_no_reminder(tab)
  tab.click("Play again")
  expect_no_reminder(tab)
  tab.click("Start the music")
  wait(garden_round * 2)
  tab.click("Pause")
  expect_no_reminder(tab)
}

test "a point in the final round is recalled, though the answer replaces it in the verdict" {
  tab = watch_until_round(2)
  tab.press("d")
  wait(garden_round * 4)
  tab.press("a")
  wait_for_silence(tab)
  expect_reminder(tab, "Ada", 6)
  name_guest(tab, "Esme")
  expect heading(tab) == "Yes, Esme has it!"
  expect tab.texts(css(".lapse"))
    == ["You lost it on the way: in round 2 you pointed at Dev, and Felix had it."]
  expect tab.count(css(".timeline .point")) == 1
}

test "the example has no reminder, and nor has The Morning After" {
  is_example = each(true, false)
  tab = open_page(if is_example { "/" } else { "/?party=morning&seed=2" })
  if not is_example { tab.click("Start the music") }
  wait(5s)
  tab.press("a")
  tab.click("Pause")
  tab.click(css(".name", text: "Basil"))
  expect_no_reminder(tab)
}

test "a screen reader hears the reminder as it appears, and from whatever has the focus" {
  tab = watch_until_round(1)
  tab.press("d")
  announced = css("#reminder[aria-live=polite]")
  expect tab.attribute(announced, "aria-atomic") == "true"
  tab.press("p")
  expect tab.texts(announced) == ["You last pointed at Dev, in round 1."]
  expect tab.is_focused(css("button[aria-describedby=reminder]"))
  tab.press("p")
  wait_for_silence(tab)
  expect tab.is_focused(css("#situation[aria-describedby=reminder]"))
}

test "among masks, the reminder names only a guest whom the player named, until they come off" {
  set_time_limit(120s)
  tab = open_page("/?party=masquerade&seed=0")

  // Esme starts with the letter, and stays where she is in round 1.
  (x, letter_y) = place_of(tab, ".secret")
  esme = ".guest[transform='translate({x.to_fixed(1)} {(letter_y + 36.0).to_fixed(1)})'] .body"
  tab.click("Start the music")
  wait(3600ms)
  tab.press("p")
  shapes = tab.count(css(".room *"))
  tab.press("f")
  expect line(tab) == "You last pointed at Felix, in round 1."
  expect tab.count(css(".room *")) == shapes
  tab.click(css(esme))
  wait(1s)
  expect line(tab) == "You last pointed at a mask, in round 1."
  expect tab.count(css(".room *")) == shapes and tab.count(css(".name, .name-plate")) == 0
  tab.press("p")
  wait_for_silence(tab)
  expect_reminder(tab, "Esme", 1)
}
