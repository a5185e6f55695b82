import ./scripts { guest, scripted }

test "an answer is refused until the music stops, and only the first one counts" {
  var game = Game(:tea, 1)
  keeper = game.party.last_keeper()
  wrong = (keeper + 1) % 4
  game.stop_music()
  expect not game.answer(keeper)
  game.start_music()
  expect not game.answer(keeper)
  game.stop_music()
  expect not game.answer(guest("J"))
  expect game.answer(wrong)
  game.start_music()
  game.stop_music()
  expect not game.answer(keeper)
  expect game.outcome()?.answer == wrong
}

test "a verdict says how many slips it would take" {
  party = scripted(5, "BA, CB, AD")
  expect judge(party, guest("D")) is :right
  expect judge(party, guest("A")) is :one_slip(_)
  expect judge(party, guest("C")) is :several_slips([_, _])
  expect judge(party, guest("E")) is :unexplained
}
