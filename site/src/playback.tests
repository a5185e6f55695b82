// Starting the music, and replaying rounds.
import test_tabs { css, wait }
import ./moments { replay_time_until }
import ./player {
  FakeSpeakers, answer_garden_party, answer_known_party, open_game, open_page, replay_round,
  rounds_replayed, wait_for_silence,
}
import ./screen { caption, has_stopped, heading, holder_of }
import ./speakers { Speakers }

with test_tabs, Speakers = FakeSpeakers {}

test "a double click on Start doesn't pause, and a late Enter doesn't name a guest" {
  tab = open_game()
  tab.double_click("Start the music")
  wait_for_silence(tab)
  tab.press("enter")
  expect has_stopped(tab)
}

test "no round can be previewed before the music, or seen again before the answer" {
  tab = open_page("/?party=tea&seed=2")
  for is_asking in [false, true] {
    if is_asking {
      tab.click("Start the music")
      wait_for_silence(tab)
    }

    for key in ["left", "right", "p"] {
      tab.press(key)
      always(() => tab.count(css(".guest.standing")) == 4, () => wait(3s))
    }
  }
}

test "choosing a round replays it, and stops on its whispers with the secret showing" {
  tab = answer_known_party("Cleo")
  expect holder_of(tab, ".secret") == "Cleo" and caption(tab) == []
  replay_round(tab, 4)
  expect caption(tab) == ["Round 4. Ada passes the secret to Dev."]
  expect tab.texts(css(".speaking .name")).sorted() == ["Ada", "Felix"]
  expect tab.texts(css(".listening .name")).sorted() == ["Cleo", "Dev"]
  expect holder_of(tab, ".secret") == "Dev"
  expect tab.texts(css("[aria-current=step] .number")) == ["4"]
  replay_round(tab, 2)
  expect caption(tab) == ["Round 2. Esme isn’t in a whisper, and keeps the secret."]
  expect holder_of(tab, ".secret") == "Esme"
  replay_round(tab, 6)
  expect caption(tab) == ["Round 6. Cleo only listens to Ada, and keeps the secret."]
  expect holder_of(tab, ".secret") == "Cleo" and holder_of(tab, ".supposed-secret") == "nobody"
}

test "a whole replay can be paused, always shows one secret, and leaves the verdict alone" {
  tab = answer_known_party("Esme")
  tab.click("Replay")
  wait(replay_time_until(:garden, round: 2, act: :whispering, percent: 20))
  tab.click("Pause")
  wait(30s)
  expect caption(tab)[0].starts_with("Round 2.")
  tab.click("Play on")
  always(() => tab.count(css(".secret")) == 1, () => wait(17s))
  expect tab.is_visible("Replay") and heading(tab) == "Not Esme. Cleo has it."
  expect tab.texts(css(".score")) == ["0 of 1 right"]
}

test "Play on goes from a chosen round to the end, and a replay waits for the list of keys" {
  tab = answer_garden_party(3, "Basil")
  button = css(".timeline header button")
  replay_round(tab, 4)
  expect caption(tab) == ["Round 4. Felix passes the secret to Basil."]
  expect tab.texts(button) == ["Play on"]
  tab.click(button)
  expect rounds_replayed(tab) == "4 5 6"
  expect tab.texts(button) == ["Replay"]
  tab.click(button)
  wait(replay_time_until(:garden, round: 2, act: :whispering, percent: 0))
  tab.press("?")
  wait(30s)
  tab.click("Close")
  wait(30s)
  expect caption(tab)[0].starts_with("Round 2.") and tab.texts(button) == ["Play on"]
}
