// Works out where each guest is, and how she's posed, at any time in a party.
import ./choreography { Formation }
import ./floor { Floor, Place }
import ./party { Guest, Party, Round, Whisper }
import ./poses { Pose, pose_of, whisper_with }
import ./timing { Cue, cue_at, eased, rounds_heard }
import ./walks { Walk }

// How far a speaker stands from her listener.
pub const whisper_gap = 66.0

pub data Figure {
  key guest: Guest,
  at: Place,
  pose: Pose = :standing,
  // This is 1 if she's turned to the right, and -1 if to the left.
  facing: F64 = 1.0,
  // How far through her pose she is, from 0 to 1.
  progress: F64 = 0.0,
}

// All that it takes to place the guests on one floor. It doesn't say who has the secret.
pub type Staging {
  // Where each guest stands at the start, and after each round.
  places: List<List<Place>>,
  rounds: List<StagedRound>,
}

// Each guest's walk before the whispers, and her walk after them.
data StagedRound { round: Round, approaches: List<Walk>, partings: List<Walk> }

pub fn Staging.new(rounds: [Round], formations: [Formation], floor: Floor) -> Staging {
  places = formations.map(formation => formation.map(spot => floor.place_of(spot)))
  staged = List.filled_by(
    rounds.size,
    index => stage(rounds[index], places[index], places[index + 1], floor),
  )
  Staging { places, rounds: staged }
}

fn stage(round: Round, before: [Place], after: [Place], floor: Floor) -> StagedRound {
  var during: List<Place> = before
  for whisper in round.whispers {
    during[whisper.speaker] =
      before[whisper.listener].moved(side_of_speaker(whisper, before) * whisper_gap, 0.0)
  }

  StagedRound {
    round,
    approaches: walks.plan(before, during, floor),
    partings: walks.plan(during, after, floor),
  }
}

// The figures are in the order of the guests' numbers.
pub fn Staging.figures_at(self, time: F64) -> List<Figure> {
  some(cue) = cue_at(time, @rounds.size) else {
    places = @places[rounds_heard(time, @rounds.size)]
    return List.filled_by(places.size, guest => Figure { guest: Guest(guest), at: places[guest] })
  }

  before = @places[cue.round]
  List.filled_by(before.size, guest => figure_in(@rounds[cue.round], cue, Guest(guest), before))
}

fn figure_in(staged: StagedRound, cue: Cue, guest: Guest, before: [Place]) -> Figure {
  (approach, parting) = (staged.approaches[guest], staged.partings[guest])
  pose = pose_of(guest, staged.round, cue.act, parting.to != approach.from)
  var figure = Figure { guest, at: approach.to, pose, progress: cue.progress }
  if pose.is_moving {
    walk = if cue.act == :approaching { approach } else { parting }
    figure.at = walk.at(cue.progress)
    figure.facing = sign(walk.to.x - walk.from.x)
  } else if whisper_with(staged.round, guest) is some(whisper) {
    side = side_of_speaker(whisper, before)
    figure.facing = if whisper.speaker == guest { -side } else { side }
  }

  figure
}

// A speaker stops on the side of her listener that she came from.
fn side_of_speaker(whisper: Whisper, before: [Place]) -> F64 {
  sign(before[whisper.speaker].x - before[whisper.listener].x)
}

fn sign(number: F64) -> F64 {
  if number < 0.0 { -1.0 } else { 1.0 }
}

// A guest's reach is the box around her feet in which a press is taken as meant for her.
pub const reach_aside = 56.0
pub const reach_above = 140.0
pub const reach_below = 36.0

// A touch that just misses a guest is meant for her. If two are in reach, it's for the one whose
// reach has its middle nearer.
pub fn figure_near(figures: [Figure], touch: Place) -> Figure? {
  figures
    .filter(figure => is_in_reach(touch, figure.at))
    .min_by(figure => figure.at.moved(0.0, (reach_below - reach_above) / 2.0).distance_to(touch))
}

fn is_in_reach(touch: Place, feet: Place) -> Bool {
  (touch.x - feet.x).abs() <= reach_aside and -reach_above <= touch.y - feet.y <= reach_below
}

// The place on the floor that the secret is over. It crosses to the listener during a whisper.
pub fn secret_at(party: Party, figures: [Figure], time: F64) -> Place {
  if cue_at(time, party.rounds.size) is some(cue)
      and cue.act == :whispering
      and party.pass_in(cue.round) is some(pass) {
    return figures[pass.speaker].at.toward(
      figures[pass.listener].at,
      eased(cue.progress * 2.0 - 0.5),
    )
  }

  figures[party.keeper_after(rounds_heard(time, party.rounds.size))].at
}
