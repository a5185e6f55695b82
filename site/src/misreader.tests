// A slow model of a player who slips. It rewrites the whole party as she saw it, and shares no code
// with the beliefs or the search that it checks.
import ./party { Guest, Party, Whisper }
import ./slips { Misreading, Slip }

// Each round is followed by a gap for a whisper that's placed too late, and has another in front of
// it for one that's placed too early.
fn rewritten(party: Party, slips: [Slip]) -> List<List<Whisper>> {
  var rounds = party.rounds.map(round => round.whispers)
  var before = List.filled(rounds.size, List<Whisper>())
  var after = List.filled(rounds.size, List<Whisper>())
  for slip in slips {
    rounds[slip.round].retain(whisper => whisper != slip.whisper)
    match slip.misreading {
      :missed => {}
      :backwards => rounds[slip.round].push(Whisper {
        speaker: slip.whisper.listener,
        listener: slip.whisper.speaker,
      })
      :late => after[min(slip.round + 1, rounds.size - 1)].push(slip.whisper)
      :early => before[max(slip.round - 1, 0)].push(slip.whisper)
    }
  }

  List.filled_by(rounds.size, round => before[round] + rounds[round] + after[round])
}

pub fn keeper_if_misread(party: Party, slips: [Slip]) -> Guest {
  var keeper = party.first_keeper
  for whispers in rewritten(party, slips) {
    for whisper in whispers {
      if whisper.speaker == keeper { keeper = whisper.listener }
    }
  }

  keeper
}

// Whom she'd point at in each round. She has seen no later round, so the party is cut short there,
// and a whisper that she'll place after the next round is left out.
pub fn followed_if_misread(party: Party, slips: [Slip]) -> List<Guest> {
  var so_far = Party(party.guest_count, party.first_keeper), followed = List<Guest>()
  for round, held in party.rounds {
    so_far.add(held)
    var made = slips.filter(slip => slip.round <= round)
    for edit slip in made {
      if slip.round == round and slip.misreading == :late { slip.misreading = :missed }
    }

    followed.push(keeper_if_misread(so_far, made))
  }

  followed
}

// Every list of slips with at most one in a round. The last round has no next one to be placed
// after, and the first has none to be placed before.
pub fn every_way_to_misread(party: Party) -> List<List<Slip>> {
  var ways: List<List<Slip>> = [[]]
  for round, held in party.rounds {
    earlier = copy ways
    for whisper in held.whispers {
      for misreading in Misreading.all {
        if misreading == :late and round == party.rounds.size - 1 { continue }
        if misreading == :early and round == 0 { continue }
        ways.append(earlier.map(slips => slips + [Slip { round, whisper, misreading }]))
      }
    }
  }

  ways
}
