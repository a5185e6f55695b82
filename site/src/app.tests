import test_tabs { css, open_blank_tab, wait }
import ./moments { round_length, time_until }
import ./occasions { Occasion }
import ./player {
  FakeSpeakers, answer_known_party, name_guest, open_game, open_known_party, open_page,
  play_attentively, wait_for_silence,
}
import ./screen { detail, has_stopped, heading, holder_of }

with test_tabs, Speakers = FakeSpeakers {}

test "someone who follows the whispers that are drawn names the keeper, and goes on" {
  tab = open_game()
  keeper = play_attentively(tab)
  name_guest(tab, keeper)
  expect heading(tab) == "Yes, {keeper} has it!"
  expect tab.texts(css(".tag")) == ["has the secret"]
  expect tab.count(css(".confetti")) == 1
  tab.click("Next party")
  expect tab.count(css(".guest")) == 6 and tab.is_visible("Start the music")
}

// By now round 1 has begun, at even the slowest party.
const past_the_opening = time_until(:tea, round: 1, act: :approaching, percent: 30)

test "the secret shows before the first round and after the answer, and never between" {
  tab = open_game()
  expect heading(tab) == "{holder_of(tab, ".secret")} has the secret."
  tab.click("Start the music")
  wait(past_the_opening)
  always(
    () => tab.count(css(".room .letter, .room .tag, .false-letter, .caption p")) == 0,
    () => wait_for_silence(tab),
  )
  name_guest(tab, "Ada")
  expect tab.count(css(".room .letter")) == 1
}

test "at every occasion the secret stays hidden until the answer, in a pause and at the question too" {
  set_time_limit(120s)
  occasion = each(Occasion.all)
  tab = open_page("/?party={occasion.name}&seed=2")
  tab.set_frame_rate(4)
  tab.click("Start the music")
  wait(past_the_opening)
  always(
    () => tab.count(css(".room .letter, .room .tag, .false-letter, .caption p, .timeline")) == 0,
    () => {
      tab.press("p")
      expect heading(tab) == "The band is waiting."
      tab.press("p")
      wait_for_silence(tab)
      wait(1s)
    },
  )

  name_guest(tab, "Ada")
  expect tab.count(css(".room .letter")) == 1 and tab.count(css(".timeline")) == 1
  expect tab.count(css(".score")) == 1
  expect tab.count(css("nav li:nth-child({Int(occasion) + 1}) .score")) == 1
}

test "no round can be previewed before the music, or seen again before the answer" {
  tab = open_page("/?party=tea&seed=2")
  for is_asking in [false, true] {
    if is_asking {
      tab.click("Start the music")
      wait_for_silence(tab)
    }

    for key in ["left", "right", "p"] {
      tab.press(key)
      always(() => tab.count(css(".guest.standing")) == 4, () => wait(3s))
    }
  }
}

test "slow frames slow the party down, so that no whisper is skipped" {
  tab = open_page("/?party=tea&seed=2")
  tab.set_frame_rate(1)
  tab.click("Start the music")

  // Each frame counts for a quarter of a second, and the second round runs from 6.5 s to 10.4 s.
  wait(34s)
  expect detail(tab) == "Round 2 of 8"
}

test "a pause holds the party where it is" {
  tab = open_game()
  tab.click("Start the music")
  paused_at = time_until(:tea, round: 2, act: :whispering, percent: 15)
  wait(paused_at)
  tab.click("Pause")
  wait(60s)
  expect detail(tab) == "Round 2 of 8"
  tab.click("Carry on")
  wait(time_until(:tea, round: 3, act: :whispering, percent: 20) - paused_at)
  expect detail(tab) == "Round 3 of 8"
}

test "leaving the tab pauses the party" {
  tab = open_game()
  tab.click("Start the music")
  wait(time_until(:tea, round: 1, act: :whispering, percent: 10))
  tab.hide()
  tab.show()
  wait(60s)
  expect heading(tab) == "The band is waiting."
}

test "a double click on Start doesn't pause, and a late Enter doesn't name a guest" {
  tab = open_game()
  tab.double_click("Start the music")
  wait_for_silence(tab)
  tab.press("enter")
  expect has_stopped(tab)
}

test "a newcomer sees an example, which shows each rule and asks for no answer" {
  tab = open_page("/")
  expect holder_of(tab, ".secret") == "Cleo"
  var captions = List<Text>()
  for _ in 0..4 {
    captions.append(tab.texts(css(".caption p")))
    wait(round_length(:garden))
  }

  expect captions == [
    "Round 1. Cleo passes the secret to Ada.",
    "Round 2. Ada only listens to Esme, and keeps the secret.",
    "Round 3. Ada passes the secret to Dev.",
    "Round 4. Dev isn’t in a whisper, and keeps the secret.",
  ]
  wait(10s)
  tab.click(css(".name", text: "Ada"))
  expect holder_of(tab, ".secret") == "Felix" and tab.texts(css(".tag")) == ["has the secret"]
  expect tab.texts(css(".score")) == [] and tab.is_visible("Replay")
  tab.click("Join the party")
  expect tab.count(css(".guest")) == 4
  tab.click("See an example")
  expect tab.count(css(".guest")) == 6 and tab.is_visible("Pause")
}

test "the example waits for someone who has asked for less motion" {
  tab = open_blank_tab()
  tab.set_reduced_motion(true)
  tab.visit("/")
  wait(10s)
  expect holder_of(tab, ".secret") == "Cleo" and tab.is_visible("Play on")
}

test "a screen reader is told every whisper of a round, but not which one matters" {
  tab = open_known_party()
  tab.click("Start the music")
  wait(time_until(:garden, round: 1, act: :whispering, percent: 35))
  expect tab.texts(css(".prompt [role=status]")) == ["Ada whispers to Esme. Dev whispers to Basil."]
}

test "nothing that's pressed at random makes the page panic, before or after the answer" {
  set_time_limit(120s)
  tab = if each(true, false) { open_page("/") } else { answer_known_party("Felix") }
  tab.run_random_steps(60)
}
