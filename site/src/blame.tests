import ./party { Whisper }
import ./scripts { FewGuests, guest, improvised, letter, scripted }

// Rounds are counted from 1 here, as they are on the page.
fn blamed(script: Str, answer: Str) -> Text {
  slips = explain(scripted(5, script), guest(answer)) else return "nothing explains it"
  slips
    .map(slip => {
      letters = letter(slip.whisper.speaker) + letter(slip.whisper.listener)
      "{letters} {slip.misreading.name} in {slip.round + 1}"
    })
    .join(", ")
}

expect blamed("AB, BC", "C") == ""
expect blamed("AB, BC", "B") == "BC missed in 2"
expect blamed("AB, AD, BC", "D") == "AB missed in 1"
expect blamed("AB, CB, CD", "D") == "CB backwards in 2"
expect blamed("BC, AB", "C") == "BC late in 1"
expect blamed("BA, CB", "C") == "BA backwards in 1, CB backwards in 2"
expect blamed("AB CD, BA DC", "C") == "nothing explains it"

test "of two slips that would do, the later one is blamed" {
  expect blamed("BA, CD, BA", "B") == "BA backwards in 3"
}

test "a muddled order is only blamed if nothing simpler would do" {
  expect blamed("AB, BC", "B") == "BC missed in 2"
  expect blamed("BC, AB, CB", "C") == "CB backwards in 3"
}

// The model rewrites the whole party as the player saw it, and shares no code with the search.
fn rewritten(party: Party, slip: Slip) -> List<List<Whisper>> {
  var rounds = party.rounds.map(round => round.whispers)
  rounds[slip.round].retain(whisper => whisper != slip.whisper)
  match slip.misreading {
    :missed => {}
    :backwards => rounds[slip.round].push(Whisper {
      speaker: slip.whisper.listener,
      listener: slip.whisper.speaker,
    })
    :late => rounds.insert(min(slip.round + 2, rounds.size), [slip.whisper])
  }

  rounds
}

fn keeper_if_misread(party: Party, slip: Slip) -> Guest {
  var keeper = party.first_keeper
  for whispers in rewritten(party, slip) {
    for whisper in whispers {
      if whisper.speaker == keeper { keeper = whisper.listener }
    }
  }

  keeper
}

fn every_slip(party: Party) -> List<Slip> {
  var slips = List<Slip>()
  for round, held in party.rounds {
    for whisper in held.whispers {
      for misreading in Misreading.all { slips.push(Slip { round, whisper, misreading }) }
    }
  }

  slips
}

test "one whisper is blamed just when rewriting one whisper gives the answer" (
  rounds: List<List<(FewGuests, FewGuests)>>,
) {
  party = improvised(rounds)
  for answer in party.guests() {
    if answer == party.last_keeper() { continue }
    culprits = every_slip(party).filter(slip => keeper_if_misread(party, slip) == answer)
    match explain(party, answer) else [] {
      [slip] => expect culprits.has(slip)
      else => expect culprits == []
    }
  }
}
