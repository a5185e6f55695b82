import ./choreography
import ./game { Game }
import ./occasions { Occasion }
import ./scripts { scripted }
import ./timing { start_of }

test "a speaker walks over, whispers and leaves, while her listener stays put" {
  party = scripted(3, "AB")
  formations = choreography.plan(party.guests(), party.rounds, 0, 1)
  staging = Staging(party.rounds, formations, :wide)
  poses = [-0.5, 0.5, 1.5, 2.5, 3.5].map(time => {
    staging.figures_at(time).map(figure => figure.pose.name).join(" ")
  })

  expect poses == [
    "standing standing standing",
    "walking standing standing",
    "speaking listening standing",
    "walking standing standing",
    "standing standing standing",
  ]
}

test "each pair faces each other, and stands clear of everyone else" (
  occasion: Occasion,
  floor: Floor,
  seed: u32,
) {
  game = Game(occasion, seed)
  staging = game.staging(floor)
  for index, round in game.party.rounds {
    figures = staging.figures_at(start_of(index) + 1.5)
    expect figures.all(figure => 40.0 <= figure.at.x <= floor.width - 40.0)
    for whisper in round.whispers {
      (speaker, listener) = (figures[whisper.speaker], figures[whisper.listener])
      expect listener.at == speaker.at.moved(speaker.facing * 66.0, 0.0)
      expect listener.facing == -speaker.facing
      for other in figures {
        if whisper.involves(other.guest) { continue }
        expect min(other.at.distance_to(speaker.at), other.at.distance_to(listener.at)) >= 90.0
      }
    }
  }
}

test "no two guests ever share a spot" (occasion: Occasion, seed: u32) {
  for formation in Game(occasion, seed).formations {
    expect Set.of(formation).size == occasion.guest_count
  }
}

test "nobody jumps, so the eye can follow a masked guest" (floor: Floor) {
  staging = Game(:midnight, 3).staging(floor)
  var before = staging.figures_at(-0.1)
  for step in 0..3700 {
    now = staging.figures_at(F64(step) / 100.0)
    expect now.all(figure => figure.at.distance_to(before[figure.guest].at) < 20.0)
    before = now
  }
}
