import test_tabs { css, wait }
import ./player {
  FakeSpeakers, accept_invitation, follow, name_guest, open_game, play_attentively, watch,
}
import ./screen { detail, heading }
import ./speakers { Speakers }

with test_tabs, Speakers = FakeSpeakers {}

test "each answer is scored once, and a return visit starts at the first party that isn't won" {
  tab = open_game()
  expect tab.texts(css(".score")) == []
  wrong = if play_attentively(tab) == "Ada" { "Basil" } else { "Ada" }
  name_guest(tab, wrong)
  tab.click(css(".name", text: "Cleo"))
  expect tab.texts(css(".score")) == ["0 of 1 right"] and tab.count(css(".won")) == 0
  tab.click("Play again")
  name_guest(tab, play_attentively(tab))
  tab.reload()
  expect tab.texts(css(".score")) == ["1 of 2 right"] and tab.count(css(".won")) == 1
  expect tab.texts(css("nav [aria-current=true] strong")) == ["Garden Party"]
}

test "scores that can't be read don't stop the game" {
  tab = open_game()
  tab.store(:local, "scores", `{"by_occasion": {"tea": {"played": 1, "won": 5}}}`)
  tab.reload()
  tab.click("Join the party")
  name_guest(tab, play_attentively(tab))
  expect tab.texts(css(".score")) == ["1 of 1 right"]
}

test "leaving in the middle of a party stops its music, and isn't scored" {
  tab = open_game()
  accept_invitation(tab, "Embassy Ball")
  expect tab.count(css(".guest")) == 10
  tab.click("Start the music")
  wait(20s)
  accept_invitation(tab, "Afternoon Tea")
  wait(60s)
  expect tab.count(css(".guest.standing")) == 4 and tab.is_visible("Start the music")
  expect tab.texts(css(".score")) == []
}

test "on the morning after, the first keeper is only named once the music has stopped" {
  tab = open_game()
  accept_invitation(tab, "The Morning After")
  expect heading(tab) == "Somebody has the secret."
  tab.click("Start the music")
  expect tab.count(css(".room .letter, .room .tag")) == 0
  whispers = watch(tab)
  first_keeper = detail(tab).words().list()[4]
  keeper = follow(first_keeper, whispers)
  name_guest(tab, keeper)
  expect heading(tab) == "Yes, {keeper} has it!"
  expect tab.is_visible("Play again")
}
