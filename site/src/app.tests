import test_tabs { css, open_blank_tab, wait }
import ./moments { round_length, time_until }
import ./occasions { Occasion }
import ./player {
  FakeSpeakers, accept_invitation, answer_known_party, follow, name_guest, open_game,
  open_known_party, open_page, play_attentively, wait_for_silence, watch,
}
import ./screen { detail, heading, holder_of }

with test_tabs, Speakers = FakeSpeakers {}

test "someone who follows the whispers that are drawn names the keeper, and goes on" {
  tab = open_game()
  keeper = play_attentively(tab)
  name_guest(tab, keeper)
  expect heading(tab) == "Yes, {keeper} has it!"
  expect tab.texts(css(".tag")) == ["has the secret"]
  expect tab.count(css(".confetti")) == 1
  tab.click("Next party")
  expect tab.count(css(".guest")) == 6 and tab.is_visible("Start the music")
}

// By now round 1 has begun, at even the slowest party.
const past_the_opening = time_until(:tea, round: 1, act: :approaching, percent: 30)

test "the secret shows before the first round and after the answer, and never between" {
  tab = open_game()
  expect heading(tab) == "{holder_of(tab, ".secret")} has the secret."
  tab.click("Start the music")
  wait(past_the_opening)
  always(
    () => tab.count(css(".room .letter, .room .tag, .false-letter, .caption p")) == 0,
    () => wait_for_silence(tab),
  )
  name_guest(tab, "Ada")
  expect tab.count(css(".room .letter")) == 1
}

test "at every occasion the secret stays hidden until the answer, in a pause and at the question too" {
  set_time_limit(120s)
  occasion = each(Occasion.all)
  tab = open_page("/?party={occasion.name}&seed=2")
  tab.set_frame_rate(4)
  tab.click("Start the music")
  wait(past_the_opening)
  always(
    () => tab.count(css(".room .letter, .room .tag, .false-letter, .caption p, .timeline")) == 0,
    () => {
      tab.press("p")
      expect heading(tab) == "The band is waiting."
      tab.press("p")
      wait_for_silence(tab)
      wait(1s)
    },
  )

  name_guest(tab, "Ada")
  expect tab.count(css(".room .letter")) == 1 and tab.count(css(".timeline")) == 1
  expect tab.count(css(".score")) == 1
  expect tab.count(css("nav li:nth-child({Int(occasion) + 1}) .score")) == 1
}

test "on the morning after, the first keeper is only named once the music has stopped" {
  tab = open_game()
  accept_invitation(tab, "The Morning After")
  expect heading(tab) == "Somebody has the secret."
  tab.click("Start the music")
  expect tab.count(css(".room .letter, .room .tag")) == 0
  whispers = watch(tab)
  first_keeper = detail(tab).words().list()[4]
  keeper = follow(first_keeper, whispers)
  name_guest(tab, keeper)
  expect heading(tab) == "Yes, {keeper} has it!"
  expect tab.is_visible("Play again")
}

test "a newcomer sees an example, which shows each rule and asks for no answer" {
  tab = open_page("/")
  expect holder_of(tab, ".secret") == "Cleo"
  var captions = List<Text>()
  for _ in 0..4 {
    captions.append(tab.texts(css(".caption p")))
    wait(round_length(:garden))
  }

  expect captions == [
    "Round 1. Cleo passes the secret to Ada.",
    "Round 2. Ada only listens to Esme, and keeps the secret.",
    "Round 3. Ada passes the secret to Dev.",
    "Round 4. Dev isn’t in a whisper, and keeps the secret.",
  ]
  wait(10s)
  tab.click(css(".name", text: "Ada"))
  expect holder_of(tab, ".secret") == "Felix" and tab.texts(css(".tag")) == ["has the secret"]
  expect tab.texts(css(".score")) == [] and tab.is_visible("Replay")
  tab.click("Join the party")
  expect tab.count(css(".guest")) == 4
  tab.click("See an example")
  expect tab.count(css(".guest")) == 6 and tab.is_visible("Pause")
}

test "the example waits for someone who has asked for less motion" {
  tab = open_blank_tab()
  tab.set_reduced_motion(true)
  tab.visit("/")
  wait(10s)
  expect holder_of(tab, ".secret") == "Cleo" and tab.is_visible("Play on")
}

test "a screen reader is told every whisper of a round, but not which one matters" {
  tab = open_known_party()
  tab.click("Start the music")
  wait(time_until(:garden, round: 1, act: :whispering, percent: 35))
  expect tab.texts(css(".prompt [role=status]")) == ["Ada whispers to Esme. Dev whispers to Basil."]
}

test "nothing that's pressed at random makes the page panic, before or after the answer" {
  set_time_limit(120s)
  tab = if each(true, false) { open_page("/") } else { answer_known_party("Felix") }
  tab.run_random_steps(60)
}
