import ./misreader { every_way_to_misread, keeper_if_misread }
import ./scripts { letter, scripted, whisper }

// Who the player thinks has the secret, at the start and after each round.
fn believed(script: Str, round: Int, letters: Str, misreading: Misreading) -> Text {
  party = scripted(5, script)
  slips = [Slip { round, whisper: whisper(letters), misreading }]
  beliefs(party, slips).map(belief => letter(belief.keeper)).join("")
}

test "missing a pass leaves the player following the old keeper" {
  expect believed("AB, BC, AD", 0, "AB", :missed) == "AAAD"
}

test "reading a whisper backwards can invent a pass, or hide one" {
  expect believed("BA, BC", 0, "BA", :backwards) == "ABC"
  expect believed("AB, BC", 0, "AB", :backwards) == "AAA"
}

test "a whisper that's placed too late can carry a secret that its speaker hadn't heard yet" {
  expect believed("BC, AB, CD", 0, "BC", :late) == "AACD"
}

test "a whisper that's taken early comes before the round before it, and isn't heard again" {
  expect believed("AC BD, AB", 1, "AB", :early) == "ADD"
  expect believed("BA, AB", 1, "AB", :early) == "AAA"
}

test "between two rounds, a whisper that's placed late comes before one that's taken early" {
  slips = [
    Slip { round: 0, whisper: whisper("AB"), misreading: :late },
    Slip { round: 3, whisper: whisper("BC"), misreading: :early },
  ]

  expect beliefs(scripted(5, "AB, DE, ED, BC"), slips).map(belief => letter(belief.keeper)).join("")
    == "AABCC"
}

test "no whisper of the first round can be taken early" {
  party = scripted(5, "AB, AB")
  expect not Slip { round: 0, whisper: whisper("AB"), misreading: :early }.is_possible_at(party)
  expect Slip { round: 1, whisper: whisper("AB"), misreading: :early }.is_possible_at(party)
}

test "misreading a whisper that's far from the secret changes nothing" (misreading: Misreading) {
  expect believed("AB CD, BE", 0, "CD", misreading) == "ABE"
}

test "a slip can't be about a whisper that never happened" {
  slip = Slip { round: 0, whisper: whisper("BA"), misreading: :backwards }
  expect slip.is_possible_at(scripted(5, "BA"))
  expect not slip.is_possible_at(scripted(5, "AB, BA"))
}

test "a whisper that's placed too late still counts when the next round is misread too" {
  party = scripted(5, "AB, CD, BE")
  slips = [
    Slip { round: 0, whisper: whisper("AB"), misreading: :late },
    Slip { round: 1, whisper: whisper("CD"), misreading: each(:missed, :backwards, :late) },
  ]

  expect beliefs(party, slips).map(belief => letter(belief.keeper)).join("") == "AABE"
}

test "any mix of slips leaves the player where the rewritten party would" {
  party = scripted(5, each("AB CD, BC DA, CA EB, AD BC", "BC DA, BA CE, CB AE, DB EC"))
  for slips in every_way_to_misread(party) {
    expect beliefs(party, slips).last() == Belief { keeper: keeper_if_misread(party, slips) }
  }
}
