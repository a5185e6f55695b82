// What the player gets for a point, which is the same whether it's right or wrong.
import test_tabs { css, wait }
import ./moments { round_length, time_until }
import ./player {
  FakeSpeakers, masquerade, open_page, pointing_party, start_pointing_party, wait_for_silence,
}
import ./screen { appearance, heading, holder_of, receipt }
import ./speakers { Speakers }

with test_tabs, Speakers = FakeSpeakers {}

test "a ring stays where she stood, and is gone within a second, in a pause too" {
  tab = start_pointing_party()
  wait(time_until(:garden, round: 1, act: :approaching, percent: 75))
  tab.press("shift+e")
  expect holder_of(tab, ".ring", height: 0.0) == "Esme" and receipt(tab) == "Noted."
  place = tab.attribute(css(".ring"), "transform")
  wait(400ms)
  expect tab.attribute(css(".ring"), "transform") == place
  expect holder_of(tab, ".ring", height: 0.0) == ""
  tab.press("p")
  tab.press("b")
  wait(400ms)
  expect holder_of(tab, ".ring", height: 0.0) == "Basil"
  wait(599ms)
  expect tab.count(css(".ring")) == 0 and receipt(tab) == ""
  expect heading(tab) == "The band is waiting."
}

// Presses the first initial at a moment in round 1, and any others a Garden Party's round apart.
fn seen_after_pressing(address: Str, moment: Duration, names: [Text], browser: Str) -> List<Text> {
  tab = open_page(address, browser: browser)
  tab.set_frame_rate(4)
  tab.click("Start the music")
  var seen = List<Text>()
  for index, name in names {
    wait(if index == 0 { moment } else { round_length(:garden) })
    tab.press(name[..1].lower_ascii())
    expect receipt(tab) == "Noted."
    seen.push(appearance(tab))
  }

  wait_for_silence(tab)
  wait(1s)

  // The reminder gives the player's own choice back to her, and may differ in nothing else.
  last = names[names.size - 1]
  (plate, line) = ("{last}\nThe music has stopped.", "You last pointed at {last},")
  at_question = appearance(tab)
  expect at_question.contains(plate) and at_question.contains(line)
  seen.push(at_question.replace(plate, "(plate)").replace(line, "(line)"))
  tab.close()
  seen
}

test "until the answer, right points and wrong ones leave the page looking the same" {
  set_time_limit(120s)
  moment = time_until(:garden, round: 1, act: :whispering, percent: 0)
  expect seen_after_pressing(
    pointing_party,
    moment,
    ["Dev", "Felix", "Felix", "Basil", "Esme"],
    "right",
  ) == seen_after_pressing(pointing_party, moment, ["Cleo", "Cleo", "Ada", "Dev", "Basil"], "wrong")
  masked_moment = time_until(:masquerade, round: 1, act: :whispering, percent: 50)
  expect seen_after_pressing(masquerade, masked_moment, ["Esme"], "keeper")
    == seen_after_pressing(masquerade, masked_moment, ["Felix"], "other")
}
