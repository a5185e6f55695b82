import ./choreography
import ./game { Game }
import ./occasions { Occasion }
import ./scripts { scripted }
import ./timing { start_of }

test "a speaker walks over, whispers and leaves, while her listener stays put" {
  party = scripted(3, "AB")
  formations = choreography.plan(party.guests(), party.rounds, 0, 1)
  staging = Staging(party.rounds, formations, :wide)
  poses = [-0.5, 0.5, 1.5, 2.5, 3.5].map(time => {
    staging.figures_at(time).map(figure => figure.pose.name).join(" ")
  })

  expect poses == [
    "standing standing standing",
    "walking standing standing",
    "speaking listening standing",
    "walking standing standing",
    "standing standing standing",
  ]
}

test "each pair faces each other, and stands clear of everyone else" (
  occasion: Occasion,
  floor: Floor,
  seed: u32,
) {
  game = Game(occasion, seed)
  staging = game.staging(floor)
  for index, round in game.party.rounds {
    figures = staging.figures_at(start_of(index) + 1.5)
    expect figures.all(figure => 40.0 <= figure.at.x <= floor.width - 40.0)
    for whisper in round.whispers {
      (speaker, listener) = (figures[whisper.speaker], figures[whisper.listener])
      expect listener.at == speaker.at.moved(speaker.facing * 66.0, 0.0)
      expect listener.facing == -speaker.facing
      expect speaker.pose == :speaking and listener.pose == :listening
      for other in figures {
        if whisper.involves(other.guest) { continue }
        expect min(other.at.distance_to(speaker.at), other.at.distance_to(listener.at)) >= 90.0
      }
    }
  }
}

test "only the speakers move as a round begins, and each guest ends it on her new spot" (
  occasion: Occasion,
  floor: Floor,
  seed: u32,
) {
  game = Game(occasion, seed)
  staging = game.staging(floor)
  for index, round in game.party.rounds {
    (before, after) = (game.formations[index], game.formations[index + 1])
    for figure in staging.figures_at(start_of(index) + 0.5) {
      has_moved = figure.at != floor.place_of(before[figure.guest])
      expect has_moved == round.whispers.any(whisper => whisper.speaker == figure.guest)
    }

    for figure in staging.figures_at(start_of(index) + 2.999) {
      expect figure.at.distance_to(floor.place_of(after[figure.guest])) < 2.0
    }
  }
}

test "in a replay the letter is with its keeper, and only changes hands in the middle of a whisper" (
  occasion: Occasion,
  seed: u32,
) {
  game = Game(occasion, seed)
  staging = game.staging(:wide)
  for round in 0..game.party.rounds.size {
    for bars in [0.0, 0.5, 1.0, 1.2, 1.8, 2.0, 2.5, 2.99] {
      time = start_of(round) + bars
      figures = staging.figures_at(time)
      keeper = game.party.keeper_after(if bars < 1.5 { round } else { round + 1 })
      expect secret_at(game.party, figures, time).distance_to(figures[keeper].at) < 0.001
    }
  }
}

test "no two guests ever share a spot" (occasion: Occasion, seed: u32) {
  for formation in Game(occasion, seed).formations {
    expect Set.of(formation).size == occasion.guest_count
  }
}

test "a touch is in a guest's reach up to 56 to either side of her feet, 140 above and 36 below" {
  figure = Figure { guest: 0, at: Place { x: 300.0, y: 400.0 } }
  (right, down) = each((56.0, 0.0), (-56.0, 0.0), (0.0, -140.0), (0.0, 36.0))
  expect figure_near([figure], figure.at.moved(right, down)) == figure
  expect figure_near([figure], figure.at.moved(right * 1.01, down * 1.01)) is none
}

test "of two guests in reach, a touch goes to the one whose middle is nearer" {
  behind = Figure { guest: 0, at: Place { x: 300.0, y: 400.0 } }
  in_front = Figure { guest: 1, at: Place { x: 300.0, y: 500.0 } }

  // A guest's middle is 52 above her feet, so these two are at 348 and 448.
  expect figure_near([behind, in_front], Place { x: 300.0, y: 397.0 }) == behind
  expect figure_near([behind, in_front], Place { x: 300.0, y: 399.0 }) == in_front
}

// A head is 46 across, and every head is the same height above its feet. So two guests whose feet
// are 50 apart don't have their heads overlap, and the one behind can be seen over the one in
// front.
fn expect_everyone_in_sight(game: Game, floor: Floor) {
  staging = game.staging(floor)
  var before = staging.figures_at(-0.1)

  // This goes on for a bar after the last round.
  for step in 0..=game.party.rounds.size * 300 + 100 {
    figures = staging.figures_at(F64(step) / 100.0)
    for index, figure in figures {
      expect figures[..index].all(other => figure.at.distance_to(other.at) >= 50.0)
      expect 30.0 <= figure.at.x <= floor.width - 30.0
      expect floor.wall_height < figure.at.y < floor.height

      // She doesn't get past anyone by jumping.
      expect figure.at.distance_to(before[index].at) < 20.0
    }

    before = figures
  }
}

test "nobody is hidden behind another guest, or leaves the floor, at any time" (
  occasion: Occasion,
  floor: Floor,
  seed: u32,
) {
  set_time_limit(120s)
  expect_everyone_in_sight(Game(occasion, seed), floor)
}

test "everyone stays in sight in the tightest squeezes that have been found" {
  (occasion, floor, seed) = each(
    // Of 20,000 seeds, these have the two guests who pass closest, on each floor.
    (Occasion.embassy, Floor.wide, 8486),
    (Occasion.embassy, Floor.tall, 921),
    (Occasion.midnight, Floor.wide, 9130),
    (Occasion.midnight, Floor.tall, 7270),
    // And this has the fastest walk.
    (Occasion.embassy, Floor.wide, 2084),
    // The eye has to follow every guest of a Midnight Masque, so one more is always tried.
    (Occasion.midnight, Floor.wide, 3),
    (Occasion.midnight, Floor.tall, 3),
  )

  expect_everyone_in_sight(Game(occasion, u32(seed)), floor)
}
