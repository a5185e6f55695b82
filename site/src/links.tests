import test_tabs { BrowserTab, css, wait }
import ./copier { Copier }
import ./player {
  FakeSpeakers, accept_invitation, answer_party, name_guest, open_game, open_page, wait_for_silence,
  watch,
}
import ./screen { detail, expect_in_sight, expect_room_in_sight, heading }
import ./speakers { Speakers }

test "a link replaces whatever query the address had" {
  expect link_to(Game(:supper, 42), "https://example.com/secret/?party=tea&seed=1#top")
    == "https://example.com/secret/?party=supper&seed=42"
}

test "a friend who opens the link sees the same whispers"
    with test_tabs, Speakers = FakeSpeakers {} {
  tab = open_game()
  tab.click("Challenge a friend")
  expect tab.is_visible("Link copied. It opens this very party.")
  link = tab.copied() else ""
  expect link.starts_with("http")
  friend = open_page("/?{link.cut('?').1 else ""}", browser: "friend")
  expect heading(friend) == heading(tab)
  tab.click("Start the music")
  whispers = watch(tab)
  friend.click("Start the music")
  expect watch(friend) == whispers and whispers.size == 8
}

test "a friend who looks at the example first still gets the party that she was sent"
    with test_tabs, Speakers = FakeSpeakers {} {
  tab = open_page("/?party=embassy&seed=5")
  tab.click("See an example")
  wait(2s)
  tab.click("Join the party")
  expect tab.count(css(".guest")) == 10 and heading(tab) == "Cleo has the secret."
}

// What a player has of her party: the page, the link to share, and the address to reload.
fn party_in_hand(tab: BrowserTab) -> List<Text> {
  tab.click("Challenge a friend")
  link = tab.copied() else panic("no link was copied")
  wait(30s)
  [tab.screen(), link, tab.address()]
}

test "a friend who accepts the invitation to the party that she was sent keeps it, in sight"
    with test_tabs, Speakers = FakeSpeakers {} {
  set_time_limit(120s)
  link = "/?party=garden&seed=3"
  tab = open_page(link)
  tab.resize(390, 664)
  if each(false, true) { tab.click("See an example") }
  accept_invitation(tab, "Garden Party")
  wait(500ms)
  expect tab.address() == link
  expect_room_in_sight(tab, (390, 664))
  expect_in_sight(tab, "Start the music", (390, 664))
  tab.click("Challenge a friend")
  expect (tab.copied() else "").ends_with(link)
}

test "an invitation gives a new party if it's to another, or this one has begun or been answered"
    with test_tabs, Speakers = FakeSpeakers {} {
  set_time_limit(120s)
  link = "/?party=garden&seed=3"
  tab = open_page(link)
  (title, detour) = each<(Text, List<Text>)>(
    ("Supper Dance", []),
    ("Supper Dance", ["See an example"]),
    ("Garden Party", ["Start the music"]),
    ("Garden Party", ["answer"]),
    ("Garden Party", ["answer", "See an example"]),
  )
  for step in detour {
    if step != "answer" {
      tab.click(step)
      continue
    }

    tab.click("Start the music")
    wait_for_silence(tab)
    name_guest(tab, "Esme")
    tab.visit(link)
    expect tab.count(css(".repeat")) == 1
  }

  accept_invitation(tab, title)
  expect tab.texts(css("nav [aria-current=true] strong")) == [title]
  expect tab.is_visible("Start the music") and not tab.address().contains("seed")
  tab.click("Challenge a friend")
  expect not (tab.copied() else panic("no link was copied")).ends_with("seed=3")
}

test "no detour before the music changes the party, whether it was linked or chosen"
    with test_tabs, Speakers = FakeSpeakers {} {
  set_time_limit(120s)
  occasion = each(Occasion.all)
  is_linked = each(true, false)
  tab = open_page(if is_linked { "/?party={occasion.name}&seed=5" } else { "/" })
  if not is_linked { accept_invitation(tab, occasion.title) }
  before = party_in_hand(tab)
  its_invitation = css("nav strong", text: occasion.title)
  detours: List<List<Text>> = [
    [its_invitation],
    ["See an example", its_invitation],
    ["Show the keys", "Close"],
    ["Turn the sound off", "Turn the sound on"],
    ["See an example", "Join the party"],
    ["See an example", "Pause", "Show the keys", "Close", "Join the party"],
  ]

  for detour in detours {
    for button in detour {
      tab.click(button)
      wait(2s)
    }

    expect party_in_hand(tab) == before
  }
}

test "a linked party can't be won by reloading once its answer is known"
    with test_tabs, Speakers = FakeSpeakers {} {
  tab = open_page("/?party=embassy&seed=5")
  expect tab.count(css(".guest")) == 10
  tab.click("Start the music")
  wait_for_silence(tab)
  name_guest(tab, "Ada")
  expect not tab.address().contains("seed")
}

test "a damaged link opens the page as usual" with test_tabs, Speakers = FakeSpeakers {} {
  for query in [
    "party=rave&seed=1", "party=embassy&seed=-1", "party=embassy&seed=4294967296", "party=embassy",
  ] {
    expect open_page("/?{query}").is_visible("Join the party")
  }
}

test "the largest seed opens a party" with test_tabs, Speakers = FakeSpeakers {} {
  tab = answer_party("/?party=tea&seed=4294967295", "Dev")
  expect tab.texts(css(".timeline dd"))[0] == "Basil → Cleo → Ada"
  expect detail(tab)
    == "One slip would explain it. Perhaps you read Dev’s whisper to Basil in round 2 backwards."
}

data RefusingCopier {}

RefusingCopier is Copier {
  fn copy_text(self, _text: Str) -> Copier.copy_text { :refused }
}

test "a link that the browser won't copy is shown, and stays"
    with test_tabs, Speakers = FakeSpeakers {}, Copier = RefusingCopier {} {
  tab = open_page("/?party=garden&seed=3")
  tab.click("Challenge a friend")
  for pause in [0s, 10s] {
    wait(pause)
    notice = tab.screen().cut_text("This browser wouldn’t copy the link, so here it is: ").1
    link = notice?.words().list().first() else panic("there's no notice")
    expect link.starts_with("http") and link.ends_with("?party=garden&seed=3")
  }
}
