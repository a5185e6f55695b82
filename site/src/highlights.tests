// The rounds that are replayed to show what a verdict is about.
import test_tabs { wait }
import ./player { FakeSpeakers, answer_garden_party, answer_known_party, rounds_replayed }
import ./screen { caption, detail, holder_of }
import ./speakers { Speakers }

with test_tabs, Speakers = FakeSpeakers {}

test "watching the slip shows the secret going one way, and the player the other" {
  tab = answer_known_party("Esme")
  expect holder_of(tab, ".supposed-secret") == "Esme"
  expect holder_of(tab, ".tag.gold", height: 152.0) == "Cleo"
  tab.click("Watch the slip")
  expect holder_of(tab, ".secret") == "Dev" and holder_of(tab, ".supposed-secret") == "nobody"
  wait(5s)
  expect caption(tab)
    == ["Round 5. Dev passes the secret to Cleo.", "By now you may have been following Dev."]
  expect holder_of(tab, ".secret") == "Cleo" and holder_of(tab, ".supposed-secret") == "Dev"
}

test "a slip over the order is replayed with both of its rounds" {
  tab = answer_garden_party(2, "Dev")
  tab.click("Watch the slip")
  expect caption(tab)[0].starts_with("Round 2.")
  wait(10s)
  expect caption(tab)[0].starts_with("Round 3.")
  expect holder_of(tab, ".secret") == "Felix" and holder_of(tab, ".supposed-secret") == "Dev"
}

test "watching several slips replays every round from the first of them to the last" {
  tab = answer_known_party("Dev")
  tab.click("Watch the slips")
  expect holder_of(tab, ".supposed-secret") == "nobody"
  expect rounds_replayed(tab) == "5 6"
  expect holder_of(tab, ".secret") == "Cleo" and holder_of(tab, ".supposed-secret") == "Dev"
}

test "if the last of several slips is over the order, the round after it is replayed too" {
  tab = answer_garden_party(2478, "Felix")
  expect detail(tab).contains("in round 1 came after round 2, then")
  expect detail(tab).ends_with("in round 2 came after round 3.")
  tab.click("Watch the slips")
  expect rounds_replayed(tab) == "1 2 3"
  expect holder_of(tab, ".supposed-secret") == "Felix"
}

test "a whisper that was taken early is replayed from the round before it" {
  tab = answer_known_party("Basil")
  tab.click("Watch the slip")
  expect rounds_replayed(tab) == "1 2"
  expect holder_of(tab, ".secret") == "Esme" and holder_of(tab, ".supposed-secret") == "Basil"
}
