import test_tabs { BrowserTab, css }
import ./cast { name_of }
import ./host
import ./player { FakeSpeakers, heading, name_guest, open_page, wait_for_silence }
import ./speakers { Speakers }

// Plays the party that a link opens, and names its keeper or someone else.
fn play(tab: BrowserTab, occasion: Occasion, seed: u32, is_right: Bool) {
  tab.click("Start the music")
  finish(tab, occasion, seed, is_right)
}

fn finish(tab: BrowserTab, occasion: Occasion, seed: u32, is_right: Bool) {
  keeper = host.arrange(occasion, seed).last_keeper()
  wait_for_silence(tab)
  name_guest(tab, name_of(if is_right { keeper } else if keeper == 0 { 1 } else { 0 }))
  expect heading(tab).starts_with(if is_right { "Yes, " } else { "Not " })
  expect tab.is_visible("Every whisper")
}

fn shown_scores(tab: BrowserTab) -> List<Text> { tab.texts(css(".score")) }

fn says_unscored(tab: BrowserTab) -> Bool { tab.has_text(css(".prompt"), "isn’t scored") }

test "a party that's opened again gets its verdict, but says that it isn't scored"
    with test_tabs, Speakers = FakeSpeakers {} {
  set_time_limit(120s)
  tab = open_page("/?party=supper&seed=5")
  expect not says_unscored(tab)
  play(tab, :supper, 5, false)
  expect shown_scores(tab) == ["0 of 1 right"] and not says_unscored(tab)

  tab.visit("/?party=supper&seed=5")
  was_warned = says_unscored(tab)
  play(tab, :supper, 5, true)
  expect shown_scores(tab) == ["0 of 1 right"]
  expect was_warned and says_unscored(tab)

  tab.visit("/?party=supper&seed=6")
  expect not says_unscored(tab)
  play(tab, :supper, 6, true)
  expect shown_scores(tab) == ["1 of 2 right"] and not says_unscored(tab)

  tab.visit("/?party=garden&seed=5")
  expect not says_unscored(tab)
  play(tab, :garden, 5, true)
  expect shown_scores(tab) == ["1 of 1 right", "1 of 2 right"]
}
