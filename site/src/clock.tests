// What moves a party along, and what holds it still.
import test_tabs { wait }
import ./moments { time_until }
import ./player { FakeSpeakers, open_game, open_page }
import ./screen { detail, heading }
import ./speakers { Speakers }

with test_tabs, Speakers = FakeSpeakers {}

test "slow frames slow the party down, so that no whisper is skipped" {
  tab = open_page("/?party=tea&seed=2")
  tab.set_frame_rate(1)
  tab.click("Start the music")

  // Each frame counts for a quarter of a second, and the second round runs from 6.5 s to 10.4 s.
  wait(34s)
  expect detail(tab) == "Round 2 of 8"
}

test "a pause holds the party where it is" {
  tab = open_game()
  tab.click("Start the music")
  paused_at = time_until(:tea, round: 2, act: :whispering, percent: 15)
  wait(paused_at)
  tab.click("Pause")
  wait(60s)
  expect detail(tab) == "Round 2 of 8"
  tab.click("Carry on")
  wait(time_until(:tea, round: 3, act: :whispering, percent: 20) - paused_at)
  expect detail(tab) == "Round 3 of 8"
}

test "leaving the tab pauses the party" {
  tab = open_game()
  tab.click("Start the music")
  wait(time_until(:tea, round: 1, act: :whispering, percent: 10))
  tab.hide()
  tab.show()
  wait(60s)
  expect heading(tab) == "The band is waiting."
}
