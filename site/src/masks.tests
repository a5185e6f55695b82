// Pointing at a mask mustn't tell the player who was behind it, even once the masks are off.
import test_tabs { css, wait }
import ./moments { music_length, time_until, time_until_heard }
import ./occasions { Occasion }
import ./player {
  FakeSpeakers, masquerade, name_guest, open_page, rounds_replayed, wait_for_silence,
}
import ./screen { appearance, detail, has_stopped, heading, nth_guest, receipt, reminder_line }
import ./speakers { Speakers }

with test_tabs, Speakers = FakeSpeakers {}

// Where these two come in round 1, counting from the back of the room.
const esme = 3
const felix = 6

test "a mask that was clicked is still a mask at the question, and counts for whoever she is" {
  set_time_limit(120s)
  seen = [("Esme", esme, "right."), ("Felix", felix, "wrong. Esme had it.")].map(
    ((name, index, judged)) => {
      tab = open_page(masquerade, device: :finger, browser: name)
      tab.click("Start the music")
      wait(time_until(:masquerade, round: 1, act: :whispering, percent: 50))
      tab.click(css("{nth_guest(index)} .body"))
      wait_for_silence(tab)
      expect reminder_line(tab) == "You last pointed at a mask, in round 1."
      expect tab.count(css(".name-plate")) == 0
      at_question = appearance(tab)
      name_guest(tab, "Cleo")
      expect heading(tab) == "Yes, Cleo has it!"
      expect tab.name_of(css(".band:nth-of-type(1)")).ends_with("at {name}, which was {judged}")
      tab.close()
      at_question
    }
  )

  expect seen[0] == seen[1]
}

test "a guest who was pointed at by her initial is named and picked out at the question" {
  set_time_limit(120s)
  tab = open_page(masquerade, device: :finger)
  tab.click("Start the music")
  wait(time_until(:masquerade, round: 1, act: :whispering, percent: 50))
  tab.press("e")
  wait_for_silence(tab)
  expect reminder_line(tab) == "You last pointed at Esme, in round 1."
  expect tab.texts(css(".name-plate")) == ["Esme"]
}

test "the light that a tap leaves on a mask doesn't follow her to the question" {
  set_time_limit(120s)
  tab = open_page(masquerade, device: :finger)
  tab.tap("Start the music")
  wait(time_until(:masquerade, round: 1, act: :whispering, percent: 50))
  tab.tap(css("{nth_guest(esme)} .body"))
  expect tab.count(css(".guest:hover")) == 1
  wait_for_silence(tab)
  expect tab.texts(css(".guest:hover .name")) == []
}

test "the ring of a last-moment tap goes as the masks come off" {
  set_time_limit(120s)
  tab = open_page(masquerade, device: :finger)
  tab.tap("Start the music")
  wait(music_length(:masquerade) - 100ms)
  tab.tap(css("{nth_guest(0)} .body"))
  expect tab.count(css(".ring")) == 1 and not has_stopped(tab)
  wait(600ms)
  expect has_stopped(tab) and receipt(tab) == "Noted."
  expect tab.count(css(".ring")) == 0
}

test "whichever mask is tapped, and whenever, the question is the same and picks nobody out" {
  set_time_limit(120s)
  occasion = each(Occasion.all.filter(occasion => occasion.twist == :masked))
  moment = each(music_length(occasion) / 2, music_length(occasion) - 100ms)
  seen = [0, occasion.guest_count - 1].map(index => {
    tab = open_page("/?party={occasion.name}&seed=1", device: :finger, browser: "phone {index}")
    tab.tap("Start the music")
    wait(moment)
    tab.tap(css("{nth_guest(index)} .body"))
    expect tab.count(css(".ring")) == 1 and not has_stopped(tab)
    wait(music_length(occasion) - moment + 500ms)
    expect has_stopped(tab) and tab.count(css(".name-plate, .ring, .guest:hover")) == 0
    at_question = appearance(tab)
    tab.close()
    at_question
  })

  expect seen[0] == seen[1]
}

test "a right point that can't be fitted after a wrong one is put down to masks before then" {
  tab = open_page(masquerade)
  tab.click("Start the music")
  wait(time_until_heard(:masquerade, round: 2))
  tab.press("d")
  wait(time_until_heard(:masquerade, round: 3) - time_until_heard(:masquerade, round: 2))
  tab.press("b")
  wait_for_silence(tab)
  name_guest(tab, "Ada")
  expect heading(tab) == "Not Ada. Cleo has it."
  expect detail(tab)
    == "No slips explain your choosing Basil in round 3. That point was right, but an earlier one wasn’t. Perhaps you mixed up two masks before then."
  expect tab.count(css(".timeline .point")) == 2
  expect tab.texts(css(".band:has(.point.wrong) .number")) == ["2"]
  expect tab.texts(css(".band:has(.point.right) .number")) == ["3"]
  tab.click("Watch it again")
  expect rounds_replayed(tab) == "2 3"
}
