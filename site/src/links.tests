import test_tabs { css, wait }
import ./copier { Copier }
import ./player { FakeSpeakers, answer_party, finish, open_game, open_page, watch }
import ./screen { detail, heading }
import ./speakers { Speakers }

test "a link replaces whatever query the address had" {
  expect link_to(Game(:supper, 42), "https://example.com/secret/?party=tea&seed=1#top")
    == "https://example.com/secret/?party=supper&seed=42"
}

test "a friend who opens the link sees the same whispers"
    with test_tabs, Speakers = FakeSpeakers {} {
  tab = open_game()
  tab.click("Challenge a friend")
  expect tab.is_visible("Link copied. It opens this very party.")
  link = tab.copied() else ""
  expect link.starts_with("http")
  friend = open_page("/?{link.cut('?').1 else ""}", browser: "friend")
  expect heading(friend) == heading(tab)
  tab.click("Start the music")
  whispers = watch(tab)
  friend.click("Start the music")
  expect watch(friend) == whispers and whispers.size == 8
}

test "a linked party can't be won by reloading once its answer is known"
    with test_tabs, Speakers = FakeSpeakers {} {
  tab = open_page("/?party=embassy&seed=5")
  expect tab.count(css(".guest")) == 10
  tab.click("Start the music")
  finish(tab, "Ada")
  expect not tab.address().contains("seed")
}

test "a damaged link opens the page as usual" with test_tabs, Speakers = FakeSpeakers {} {
  for query in [
    "party=rave&seed=1", "party=embassy&seed=-1", "party=embassy&seed=4294967296", "party=embassy",
  ] {
    expect open_page("/?{query}").is_visible("Join the party")
  }
}

test "the largest seed opens a party" with test_tabs, Speakers = FakeSpeakers {} {
  tab = answer_party("/?party=tea&seed=4294967295", "Dev")
  expect tab.texts(css(".timeline dd"))[0] == "Basil → Cleo → Ada"
  expect detail(tab)
    == "One slip would explain it. Perhaps you read Dev’s whisper to Basil in round 2 backwards."
}

data RefusingCopier {}

RefusingCopier is Copier {
  fn copy_text(self, _text: Str) -> Copier.copy_text { :refused }
}

test "a link that the browser won't copy is shown, and stays"
    with test_tabs, Speakers = FakeSpeakers {}, Copier = RefusingCopier {} {
  tab = open_page("/?party=garden&seed=3")
  tab.click("Challenge a friend")
  for pause in [0s, 10s] {
    wait(pause)
    notice = tab.screen().cut_text("This browser wouldn’t copy the link, so here it is: ").1
    link = notice?.words().list().first() else panic("there's no notice")
    expect link.starts_with("http") and link.ends_with("?party=garden&seed=3")
  }
}
