import test_tabs { css, open_tab, wait }
import ./player { FakeSpeakers, heading, name_guest, open_game, open_page, wait_for_silence, watch }
import ./speakers { Speakers }

test "a link replaces whatever query the address had" {
  expect link_to(Game(:supper, 42), "https://example.com/secret/?party=tea&seed=1#top")
    == "https://example.com/secret/?party=supper&seed=42"
}

test "a friend who opens the link sees the same whispers"
    with test_tabs, Speakers = FakeSpeakers {} {
  tab = open_game()
  tab.click("Challenge a friend")
  expect tab.is_visible("Link copied. It opens this very party.")
  link = tab.copied() else ""
  expect link.starts_with("http")
  friend = open_tab("/?{link.cut('?').1 else ""}", browser: "friend")
  friend.set_frame_rate(5)
  expect heading(friend) == heading(tab)
  tab.click("Start the music")
  whispers = watch(tab)
  friend.click("Start the music")
  expect watch(friend) == whispers and whispers.size == 6
}

test "a friend who looks at the example first still gets the party that she was sent"
    with test_tabs, Speakers = FakeSpeakers {} {
  tab = open_page("/?party=embassy&seed=5")
  tab.click("See an example")
  wait(2s)
  tab.click("Join the party")
  expect tab.count(css(".guest")) == 10 and heading(tab) == "Cleo has the secret."
}

test "a linked party can't be won by reloading once its answer is known"
    with test_tabs, Speakers = FakeSpeakers {} {
  tab = open_page("/?party=embassy&seed=5")
  expect tab.count(css(".guest")) == 10
  tab.click("Start the music")
  wait_for_silence(tab)
  name_guest(tab, "Ada")
  expect not tab.address().contains("seed")
}

test "a damaged link opens the page as usual" with test_tabs, Speakers = FakeSpeakers {} {
  for query in [
    "party=rave&seed=1", "party=embassy&seed=-1", "party=embassy&seed=4294967296", "party=embassy",
  ] {
    expect open_page("/?{query}").is_visible("Join the party")
  }
}
