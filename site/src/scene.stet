// Works out where each guest is, and how she's posed, at any time in a party.
import math { pi }
import ./choreography { Formation }
import ./floor { Floor, Point }
import ./party { Guest, Party, Round, Whisper }
import ./poses { Pose, pose_of, whisper_with }
import ./timing { Cue, cue_at, rounds_heard }

// How far a speaker stands from her listener.
pub const whisper_gap = 66.0

// How far a walker tries to keep from anyone that she passes.
const elbow_room = 60.0

pub data Figure {
  key guest: Guest,
  at: Point,
  pose: Pose = :standing,
  // This is 1 if she's turned to the right, and -1 if to the left.
  facing: F64 = 1.0,
  // How far through her pose she is, from 0 to 1.
  progress: F64 = 0.0,
}

// All that it takes to place the guests on one floor. It doesn't say who has the secret.
pub type Staging {
  rounds: List<Round>,
  // Where each guest stands at the start, and after each round.
  places: List<List<Point>>,
}

pub fn Staging.new(rounds: [Round], formations: [Formation], floor: Floor) -> Staging {
  places = formations.map(formation => formation.map(spot => floor.point_of(spot)))
  Staging { rounds, places }
}

// The figures are in the order of the guests' numbers.
pub fn Staging.figures_at(self, time: F64) -> List<Figure> {
  some(cue) = cue_at(time, @rounds.size) else {
    places = @places[rounds_heard(time, @rounds.size)]
    return List.filled_by(places.size, guest => Figure { guest: Guest(guest), at: places[guest] })
  }

  (before, after) = (@places[cue.round], @places[cue.round + 1])
  figures = List.filled_by(
    before.size,
    guest => figure_in(@rounds[cue.round], cue, Guest(guest), before, after[guest]),
  )
  figures.map(figure => if figure.pose.is_moving { sidestep(figure, figures) } else { figure })
}

fn figure_in(round: Round, cue: Cue, guest: Guest, before: [Point], next: Point) -> Figure {
  home = before[guest]
  pose = pose_of(guest, round, cue.act, next != home)
  var figure = Figure { guest, at: home, pose, progress: cue.progress }
  if whisper_with(round, guest) is some(whisper) {
    side = side_of_speaker(whisper, before)
    is_speaker = whisper.speaker == guest
    figure.facing = if is_speaker { -side } else { side }
    if is_speaker {
      figure.at = before[whisper.listener].moved(side * whisper_gap, 0.0)
    }
  }

  if not pose.is_moving { return figure }
  (from, to) = if cue.act == :approaching { (home, figure.at) } else { (figure.at, next) }
  Figure { ..figure, at: from.toward(to, eased(cue.progress)), facing: sign(to.x - from.x) }
}

// A speaker stops on the side of her listener that she came from.
fn side_of_speaker(whisper: Whisper, before: [Point]) -> F64 {
  sign(before[whisper.speaker].x - before[whisper.listener].x)
}

// A walker bends her path round whoever is in the way. The bend fades out at each end of the walk.
fn sidestep(walker: Figure, figures: [Figure]) -> Figure {
  var at = walker.at
  for other in figures {
    closeness = 1.0 - walker.at.distance_to(other.at) / (elbow_room * 2.0)
    if other.guest == walker.guest or closeness <= 0.0 { continue }
    push = elbow_room * eased(closeness) * (pi * walker.progress).sin()

    // Of two walkers who meet, one goes in front and the other behind.
    way = if other.pose.is_moving and other.guest > walker.guest { -1.0 } else { 1.0 }
    at = at.moved(0.0, way * push * 0.6)
  }

  Figure { ..walker, at }
}

fn sign(number: F64) -> F64 {
  if number < 0.0 { -1.0 } else { 1.0 }
}

// Goes from 0 to 1 with a gentle start and stop.
pub fn eased(share: F64) -> F64 { (1.0 - (pi * share.clamp(0.0, 1.0)).cos()) / 2.0 }

// The point on the floor that the secret is over. It crosses to the listener during a whisper.
pub fn secret_at(party: Party, figures: [Figure], time: F64) -> Point {
  if cue_at(time, party.rounds.size) is some(cue)
      and cue.act == :whispering
      and party.pass_in(cue.round) is some(pass) {
    return figures[pass.speaker].at.toward(
      figures[pass.listener].at,
      eased(cue.progress * 2.0 - 0.5),
    )
  }

  figures[party.keeper_after(rounds_heard(time, party.rounds.size))].at
}
