import test_tabs { wait }
import ./moments { music_length }
import ./player { FakeSpeakers, name_guest, open_game, open_page, wait_for_silence }

test "the band plays each bar once, and is silent in a pause and after the last round"
    with test_tabs, Speakers = FakeSpeakers {} {
  tab = open_game()
  expect Speakers.heard == []
  tab.click("Start the music")
  wait(5s)
  tab.click("Pause")
  before_pause = Speakers.heard.size
  wait(10s)
  expect Speakers.heard.size == before_pause
  tab.click("Carry on")
  wait_for_silence(tab)
  wait(10s)

  // There are two bars to open with, and three for each of the eight rounds.
  expect Speakers.heard.count(note => note.part == :bass) == 26
}

test "the choice of silence is remembered, and can be undone in the middle of a party"
    with test_tabs, Speakers = FakeSpeakers {} {
  tab = open_game()
  tab.click("Turn the sound off")
  tab.reload()
  tab.click("Join the party")
  tab.click("Start the music")
  wait(5s)
  expect Speakers.heard == []
  tab.click("Turn the sound on")
  wait(2s)
  expect Speakers.heard != []
}

test "a right answer gets four rising notes and a wrong one three falling, unless the sound is off"
    with test_tabs, Speakers = FakeSpeakers {} {
  (answer, is_silenced, pitches) = each<(Text, Bool, List<Int>)>(
    ("Esme", false, [69, 73, 76, 81]),
    ("Basil", false, [64, 63, 62]),
    ("Esme", true, []),
  )
  tab = open_page("/?party=garden&seed=3")
  tab.click("Start the music")
  wait_for_silence(tab)
  if is_silenced { tab.press("m") }
  waltz_size = Speakers.heard.size
  name_guest(tab, answer)
  expect tab.is_visible("Every whisper")
  expect Speakers.heard[waltz_size..].map(note => note.pitch) == pitches
}

test "real speakers play a party without complaint" with test_tabs {
  set_time_limit(120s)
  tab = open_game()
  tab.click("Start the music")
  wait(music_length(:tea) + 3s)
  name_guest(tab, "Ada")
  expect tab.is_visible("Every whisper") and tab.browser_messages() == []
}
