// Parties for tests, written as scripts. In "AB CD, BA", A whispers to B while C whispers to D, and
// in the next round B whispers to A. The secret starts with A.
import ./party { Guest, GuestCount, Party, Round, Whisper }
import ./points { Points }

pub fn guest(letter: Str) -> Guest { Guest(Int(letter[0]) - 'A') }

pub fn letter(guest: Guest) -> Text { "ABCDEFGHIJ"[guest..guest + 1] }

pub fn whisper(letters: Str) -> Whisper {
  Whisper { speaker: guest(letters), listener: guest(letters[1..]) }
}

pub fn scripted(guest_count: GuestCount, script: Str) -> Party {
  var party = Party(guest_count, 0)
  for line in script.split(',') {
    var round = Round()
    for letters in line.words() {
      if not round.add(whisper(letters)) { panic("{letters} clashes with another whisper") }
    }

    party.add(round)
  }

  party
}

// In "-D-B", the player points at D in the second round and at B in the fourth.
pub fn pointed(letters: Str) -> Points {
  var points = Points()
  for round in 0..letters.size {
    if letters[round] != '-' { points[round] = guest(letters[round..]) }
  }

  points
}

// A generated party has few guests, so that its whispers often cross.
pub type FewGuests = Int where 0 <= it < 5

pub fn improvised(rounds: [List<(FewGuests, FewGuests)>]) -> Party {
  var party = Party(5, 0)
  for pairs in rounds[..min(rounds.size, 6)] {
    var round = Round()
    for (speaker, listener) in pairs {
      if speaker != listener { _ = round.add(Whisper { speaker, listener }) }
    }

    party.add(round)
  }

  party
}
