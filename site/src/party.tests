import ./scripts { guest, letter, scripted, whisper }

fn chain_of(script: Str) -> Text { scripted(5, script).chain().map(letter).join("") }

test "the keeper passes the secret to the next guest that she whispers to" {
  expect chain_of("AB, BC, CD") == "ABCD"
  expect scripted(5, "AB, BC, CD").last_keeper() == guest("D")
}

test "whispering to the keeper doesn't take the secret from her" {
  expect chain_of("BA, CA") == "A"
}

test "a guest who has passed it on has nothing left to tell" { expect chain_of("AB, AC") == "AB" }

test "the order matters" { expect chain_of("BC, AB") == "AB" }

test "the secret can come back, and other whispers in a round don't move it" {
  expect chain_of("CD AB, DC, EC BA") == "ABA"
}

test "a guest who is speaking or listening can't join another whisper" {
  var round = Round()
  expect round.add(whisper("AB"))
  for clash in ["AC", "CA", "BC", "CB", "BA"] { expect not round.add(whisper(clash)) }
  expect round.add(whisper("CD"))
  expect round.whispers == [whisper("AB"), whisper("CD")]
}
