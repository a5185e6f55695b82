import test_tabs { BrowserTab, css, wait }
import ./moments { replay_time_until }
import ./player {
  FakeSpeakers, answer_garden_party, answer_known_party, point_and_answer, rounds_replayed,
}
import ./screen { caption, detail, heading, holder_of }
import ./speakers { Speakers }

with test_tabs, Speakers = FakeSpeakers {}

fn replay_round(tab: BrowserTab, round: Int) {
  tab.click(css(".band:nth-of-type({round})"))
  wait(5s)
}

test "choosing a round replays it, and stops on its whispers with the secret showing" {
  tab = answer_known_party("Cleo")
  expect holder_of(tab, ".secret") == "Cleo" and caption(tab) == []
  replay_round(tab, 4)
  expect caption(tab) == ["Round 4. Ada passes the secret to Dev."]
  expect tab.texts(css(".speaking .name")).sorted() == ["Ada", "Felix"]
  expect tab.texts(css(".listening .name")).sorted() == ["Cleo", "Dev"]
  expect holder_of(tab, ".secret") == "Dev"
  expect tab.texts(css("[aria-current=step] .number")) == ["4"]
  replay_round(tab, 2)
  expect caption(tab) == ["Round 2. Esme isn’t in a whisper, and keeps the secret."]
  expect holder_of(tab, ".secret") == "Esme"
  replay_round(tab, 6)
  expect caption(tab) == ["Round 6. Cleo only listens to Ada, and keeps the secret."]
  expect holder_of(tab, ".secret") == "Cleo" and holder_of(tab, ".supposed-secret") == "nobody"
}

test "watching the slip shows the secret going one way, and the player the other" {
  tab = answer_known_party("Esme")
  expect holder_of(tab, ".supposed-secret") == "Esme"
  expect holder_of(tab, ".tag.gold", height: 152.0) == "Cleo"
  tab.click("Watch the slip")
  expect holder_of(tab, ".secret") == "Dev" and holder_of(tab, ".supposed-secret") == "nobody"
  wait(5s)
  expect caption(tab)
    == ["Round 5. Dev passes the secret to Cleo.", "By now you may have been following Dev."]
  expect holder_of(tab, ".secret") == "Cleo" and holder_of(tab, ".supposed-secret") == "Dev"
}

test "a slip over the order is replayed with both of its rounds" {
  tab = answer_garden_party(2, "Dev")
  tab.click("Watch the slip")
  expect caption(tab)[0].starts_with("Round 2.")
  wait(10s)
  expect caption(tab)[0].starts_with("Round 3.")
  expect holder_of(tab, ".secret") == "Felix" and holder_of(tab, ".supposed-secret") == "Dev"
}

test "watching several slips replays every round from the first of them to the last" {
  tab = answer_known_party("Dev")
  tab.click("Watch the slips")
  expect holder_of(tab, ".supposed-secret") == "nobody"
  expect rounds_replayed(tab) == "5 6"
  expect holder_of(tab, ".secret") == "Cleo" and holder_of(tab, ".supposed-secret") == "Dev"
}

test "if the last of several slips is over the order, the round after it is replayed too" {
  tab = answer_garden_party(2478, "Felix")
  expect detail(tab).contains("in round 1 came after round 2, then")
  expect detail(tab).ends_with("in round 2 came after round 3.")
  tab.click("Watch the slips")
  expect rounds_replayed(tab) == "1 2 3"
  expect holder_of(tab, ".supposed-secret") == "Felix"
}

test "a whisper that was taken early is replayed from the round before it" {
  tab = answer_known_party("Basil")
  tab.click("Watch the slip")
  expect rounds_replayed(tab) == "1 2"
  expect holder_of(tab, ".secret") == "Esme" and holder_of(tab, ".supposed-secret") == "Basil"
}

test "a whole replay can be paused, always shows one secret, and leaves the verdict alone" {
  tab = answer_known_party("Esme")
  tab.click("Replay")
  wait(replay_time_until(:garden, round: 2, act: :whispering, percent: 20))
  tab.click("Pause")
  wait(30s)
  expect caption(tab)[0].starts_with("Round 2.")
  tab.click("Play on")
  always(() => tab.count(css(".secret")) == 1, () => wait(17s))
  expect tab.is_visible("Replay") and heading(tab) == "Not Esme. Cleo has it."
  expect tab.texts(css(".score")) == ["0 of 1 right"]
}

test "Play on goes from a chosen round to the end, and a replay waits for the list of keys" {
  tab = answer_garden_party(3, "Basil")
  button = css(".timeline header button")
  replay_round(tab, 4)
  expect caption(tab) == ["Round 4. Felix passes the secret to Basil."]
  expect tab.texts(button) == ["Play on"]
  tab.click(button)
  expect rounds_replayed(tab) == "4 5 6"
  expect tab.texts(button) == ["Replay"]
  tab.click(button)
  wait(replay_time_until(:garden, round: 2, act: :whispering, percent: 0))
  tab.press("?")
  wait(30s)
  tab.click("Close")
  wait(30s)
  expect caption(tab)[0].starts_with("Round 2.") and tab.texts(button) == ["Play on"]
}

test "starting another party in the middle of a replay doesn't start its music" {
  tab = answer_known_party("Esme")
  tab.click("Replay")
  wait(5s)
  tab.click("Play again")
  wait(30s)
  expect tab.is_visible("Start the music") and caption(tab) == []
  expect holder_of(tab, ".supposed-secret") == "nobody"
}

test "a replayed round says whom the player pointed at, and only guesses where she didn't" {
  tab = point_and_answer("D,D", "Basil")
  replay_round(tab, 1)
  expect caption(tab) == ["Round 1. Esme passes the secret to Dev.", "You pointed at Dev."]
  expect tab.texts(css(".caption .astray")) == []
  replay_round(tab, 2)
  expect caption(tab) == ["Round 2. Dev passes the secret to Felix.", "You pointed at Dev."]
  expect tab.texts(css(".caption .astray")) == ["You pointed at Dev."]
  replay_round(tab, 3)
  expect caption(tab)[1..] == ["By now you may have been following Dev."]
}
