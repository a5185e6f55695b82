import test_tabs { css }
import ./player { FakeSpeakers, point_and_answer, replay_round }
import ./screen { caption }
import ./speakers { Speakers }

with test_tabs, Speakers = FakeSpeakers {}

test "a replayed round says whom the player pointed at, and only guesses where she didn't" {
  tab = point_and_answer("D,D", "Basil")
  replay_round(tab, 1)
  expect caption(tab) == ["Round 1. Esme passes the secret to Dev.", "You pointed at Dev."]
  expect tab.texts(css(".caption .astray")) == []
  replay_round(tab, 2)
  expect caption(tab) == ["Round 2. Dev passes the secret to Felix.", "You pointed at Dev."]
  expect tab.texts(css(".caption .astray")) == ["You pointed at Dev."]
  replay_round(tab, 3)
  expect caption(tab)[1..] == ["By now you may have been following Dev."]
}
