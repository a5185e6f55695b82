// Going from one party to another, and keeping one that's waiting to start.
import test_tabs { BrowserTab, css, wait }
import ./player {
  FakeSpeakers, accept_invitation, answer_known_party, finish, open_game, open_page,
}
import ./screen { caption, expect_in_sight, expect_room_in_sight, heading, holder_of }
import ./speakers { Speakers }

with test_tabs, Speakers = FakeSpeakers {}

test "leaving in the middle of a party stops its music, and isn't scored" {
  tab = open_game()
  accept_invitation(tab, "Embassy Ball")
  expect tab.count(css(".guest")) == 10
  tab.click("Start the music")
  wait(20s)
  accept_invitation(tab, "Afternoon Tea")
  wait(60s)
  expect tab.count(css(".guest.standing")) == 4 and tab.is_visible("Start the music")
  expect tab.texts(css(".score")) == []
}

test "starting another party in the middle of a replay doesn't start its music" {
  tab = answer_known_party("Esme")
  tab.click("Replay")
  wait(5s)
  tab.click("Play again")
  wait(30s)
  expect tab.is_visible("Start the music") and caption(tab) == []
  expect holder_of(tab, ".supposed-secret") == "nobody"
}

test "a friend who looks at the example first still gets the party that she was sent" {
  tab = open_page("/?party=embassy&seed=5")
  tab.click("See an example")
  wait(2s)
  tab.click("Join the party")
  expect tab.count(css(".guest")) == 10 and heading(tab) == "Cleo has the secret."
}

test "a friend who accepts the invitation to the party that she was sent keeps it, in sight" {
  set_time_limit(120s)
  link = "/?party=garden&seed=3"
  tab = open_page(link)
  tab.resize(390, 664)
  if each(false, true) { tab.click("See an example") }
  accept_invitation(tab, "Garden Party")
  wait(500ms)
  expect tab.address() == link
  expect_room_in_sight(tab, (390, 664))
  expect_in_sight(tab, "Start the music", (390, 664))
  tab.click("Challenge a friend")
  expect (tab.copied() else "").ends_with(link)
}

test "an invitation gives a new party if it's to another, or this one has begun or been answered" {
  set_time_limit(120s)
  link = "/?party=garden&seed=3"
  tab = open_page(link)
  (title, detour) = each<(Text, List<Text>)>(
    ("Supper Dance", []),
    ("Supper Dance", ["See an example"]),
    ("Garden Party", ["Start the music"]),
    ("Garden Party", ["answer"]),
    ("Garden Party", ["answer", "See an example"]),
  )
  for step in detour {
    if step != "answer" {
      tab.click(step)
      continue
    }

    tab.click("Start the music")
    finish(tab, "Esme")
    tab.visit(link)
    expect tab.count(css(".repeat")) == 1
  }

  accept_invitation(tab, title)
  expect tab.texts(css("nav [aria-current=true] strong")) == [title]
  expect tab.is_visible("Start the music") and not tab.address().contains("seed")
  tab.click("Challenge a friend")
  expect not (tab.copied() else panic("no link was copied")).ends_with("seed=3")
}

// What a player has of her party: the page, the link to share, and the address to reload.
fn party_in_hand(tab: BrowserTab) -> List<Text> {
  tab.click("Challenge a friend")
  link = tab.copied() else panic("no link was copied")
  wait(30s)
  [tab.screen(), link, tab.address()]
}

test "no detour before the music changes the party, whether it was linked or chosen" {
  set_time_limit(120s)
  occasion = each(Occasion.all)
  is_linked = each(true, false)
  tab = open_page(if is_linked { "/?party={occasion.name}&seed=5" } else { "/" })
  if not is_linked { accept_invitation(tab, occasion.title) }
  before = party_in_hand(tab)
  its_invitation = css("nav strong", text: occasion.title)
  detours: List<List<Text>> = [
    [its_invitation],
    ["See an example", its_invitation],
    ["Show the keys", "Close"],
    ["Turn the sound off", "Turn the sound on"],
    ["See an example", "Join the party"],
    ["See an example", "Pause", "Show the keys", "Close", "Join the party"],
  ]

  for detour in detours {
    for button in detour {
      tab.click(button)
      wait(2s)
    }

    expect party_in_hand(tab) == before
  }
}
