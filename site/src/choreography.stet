// Where everyone stands between rounds. It isn't told who has the secret, so nothing about a
// guest's movements can give her away.
import random { Rng }
import ./floor { Spot, spots_for }
import ./party { Guest, Round }

// Each guest's spot, by her number.
pub type Formation = List<Spot>

// Returns the formation at the start, and the one after each round.
pub fn plan(guests: [Guest], rounds: [Round], minglers: Int, seed: u32) -> List<Formation> {
  var rng = random.stream(seed, 1)
  var formations: List<Formation> = [rng.sample(spots_for(guests.size), guests.size)]
  for index, round in rounds {
    others = guests.filter(guest => round.whispers.all(whisper => whisper.speaker != guest))
    wandering = rng.sample(others, minglers.clamp(0, others.size))
    formations.push(regroup(formations[index], round, wandering, edit rng))
  }

  formations
}

// Each speaker steps to a free spot near her listener, and each wanderer to one near her own.
fn regroup(before: Formation, round: Round, wandering: [Guest], edit rng: Rng) -> Formation {
  var moves = wandering.map(guest => (guest, before[guest]))
  for whisper in round.whispers { moves.push((whisper.speaker, before[whisper.listener])) }
  var free = spots_for(before.size).filter(spot => not before.has(spot))
    + moves.map(((guest, _)) => before[guest])
  rng.shuffle(edit free)

  var after = before
  for (guest, from) in moves {
    nearest =
      free.min_by(spot => (spot == from, spot.steps_to(from))) else panic("the floor is full")
    after[guest] = nearest
    free.retain(spot => spot != nearest)
  }

  after
}
