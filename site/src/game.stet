// One go at one party, from the handing over of the secret to the verdict.
import ./choreography { Formation }
import ./floor { Floor }
import ./host
import ./masks { Masks }
import ./occasions { Occasion }
import ./party { Guest, Party }
import ./points { Pointing, Way, point_at }
import ./reminder { Reminder, recall }
import ./retelling { explains, leads_to }
import ./scene { Staging }
import ./slips { Slip }
import ./timing { round_for_point }
import ./verdict { Outcome, is_fair, judge }

// An example plays by itself with the secret showing, and never asks for an answer.
pub type Phase = example | waiting | dancing | guessing | over(Outcome)

pub type Game {
  pub readonly occasion: Occasion,
  pub readonly seed: u32,
  pub readonly party: Party,
  pub readonly formations: List<Formation>,
  pub readonly phase: Phase,
  // No view sees the points until they're in the outcome, so none can give away a wrong one.
  pointing: Pointing,
}
  claim if @phase is :over(outcome) {
    outcome.points == @pointing.standing
      and is_fair(outcome.verdict, @party, outcome.points, outcome.answer)
  }
  // The points are for this party's rounds and guests.
  claim @pointing.final_round == @party.rounds.size - 1
  claim every _, guest in @pointing.standing { guest < @party.guest_count }
  claim if @pointing.latest is some(latest) { latest.guest < @party.guest_count }
  // Each game starts with no points, and a party from memory never has any.
  claim if @phase is :example | :waiting or @occasion.twist == :hindsight {
    @pointing.standing.is_empty() and @pointing.latest is none
  }

pub fn Game.new(occasion: Occasion, seed: u32) -> Game {
  claim result.phase is :waiting and result.occasion == occasion and result.seed == seed

  Game.at(host.arrange(occasion, seed), occasion, seed)
}

fn Game.at(party: Party, occasion: Occasion, seed: u32) -> Game {
  formations = choreography.plan(party.guests(), party.rounds, occasion.minglers, seed)
  Game { occasion, seed, party, formations, phase: :waiting, pointing: Pointing(party) }
}

pub fn Game.staging(self, floor: Floor) -> Staging { Staging(@party.rounds, @formations, floor) }

// Given the same whispers, everyone stands, walks and is posed in the same way, whoever has the
// secret.
pub proof fn movements_keep_the_secret(
  one: Party,
  other: Party,
  occasion: Occasion,
  seed: u32,
  floor: Floor,
  time: F64,
) {
  require one.guest_count == other.guest_count and one.rounds == other.rounds
  claim if Game.at(one, occasion, seed).staging(floor).figures_at(time) returns figures {
    if Game.at(other, occasion, seed).staging(floor).figures_at(time) returns other_figures {
      identical(figures, other_figures)
    }
  }
}

// This party's first four rounds show each thing that can happen to a keeper.
pub fn Game.example() -> Game { Game { ..Game(:garden, 1732), phase: :example } }

pub fn Game.start_music(edit self) {
  claim identical(self, Game {
    ..old self,
    phase: if old @phase is :waiting { :dancing } else { old @phase },
  })

  if @phase is :waiting { @phase = :dancing }
}

pub fn Game.stop_music(edit self) {
  claim identical(self, Game {
    ..old self,
    phase: if old @phase is :dancing { :guessing } else { old @phase },
  })

  if @phase is :dancing { @phase = :guessing }
}

pub fn Game.takes_points(self) -> Bool { @phase is :dancing and @occasion.twist != :hindsight }

// Notes whom the player was following at this time, and returns whether the point was taken.
pub fn Game.point(edit self, time: F64, guest: Guest, way: Way = :by_place) -> Bool {
  // Pointing tells her nothing, since neither of these depends on who has the secret.
  claim result
    == (@phase is :dancing
      and @occasion.twist != :hindsight
      and round_for_point(time, @party.rounds.size) is not none
      and guest < @party.guest_count)
  claim if result and point_at(@party, time, guest, way) is some(point) {
    identical(self, Game { ..old self, pointing: (old @pointing).after(point) })
  } else {
    identical(self, old self)
  }

  if not @takes_points() or guest >= @party.guest_count { return false }
  point = point_at(@party, time, guest, way) else return false
  @pointing = @pointing.after(point)
  true
}

pub fn Game.reminder(self, is_paused: Bool) -> Reminder? {
  claim if @phase is :guessing or (@phase is :dancing and is_paused) {
    result == recall(@pointing, @masks())
  } else {
    result is none
  }

  match @phase {
    :dancing if not is_paused => none
    :dancing | :guessing => recall(@pointing, @masks())
    :example | :waiting | :over(_) => none
  }
}

// The player gets one answer, and only once the music has stopped. Returns whether it was taken.
pub fn Game.answer(edit self, answer: Guest) -> Bool {
  claim result == (old @phase is :guessing and answer < @party.guest_count)
  claim if result {
    @phase is :over(outcome) and outcome.answer == answer
  } else {
    identical(self, old self)
  }

  claim identical(self, Game { ..old self, phase: @phase })

  if @phase is not :guessing or answer >= @party.guest_count { return false }
  points = @pointing.standing
  @phase = :over(Outcome { answer, points, verdict: judge(@party, answer, points: points) })
  true
}

pub fn Game.outcome(self) -> Outcome? {
  if @phase is :over(outcome) { outcome } else { none }
}

pub fn Game.is_won(self) -> Bool {
  claim result == (@phase is :over(outcome) and outcome.answer == @party.last_keeper())

  @outcome()?.verdict == :right
}

// The slips that the player's answer is blamed on.
pub fn Game.slips(self) -> List<Slip> {
  claim result.is_empty()
    or (@phase is :over(outcome) and explains(@party, result, outcome.points, outcome.answer))

  // A winner is blamed for nothing, however she pointed.
  claim if @is_won() { result.is_empty() }
  claim if @phase is :over(outcome) {
    every slips: List<Slip> {
      if explains(@party, slips, outcome.points, outcome.answer) {
        leads_to(@party, result, outcome.answer) and result.size <= slips.size
      }
    }
  }

  @outcome()?.verdict.slips() else []
}

pub fn Game.shows_secret(self, time: F64) -> Bool {
  // It's invisible from the first round until the player has answered.
  claim if @phase is :guessing or (@phase is :dancing and time >= 0.0) { not result }

  // At a party from memory it isn't shown beforehand either, and at the others it is.
  claim if @phase is :waiting | :dancing and @occasion.twist == :hindsight { not result }
  claim if @phase is :waiting and @occasion.twist != :hindsight and time < 0.0 { result }
  claim if @phase is :over(_) { result }

  match @phase {
    :waiting | :dancing => time < 0.0 and @occasion.twist != :hindsight
    :guessing => false
    :example | :over(_) => true
  }
}

pub fn Game.masks(self) -> Masks {
  claim (result == :not_worn) == (@occasion.twist != :masked)
  claim (result == :on) == (@occasion.twist == :masked and @phase is :waiting | :dancing)

  if @occasion.twist != :masked { return :not_worn }
  if @phase is :waiting | :dancing { :on } else { :off }
}

// Whether the player may know a guest only by where she stands, as she still may just after the
// masks have come off.
pub fn Game.is_followed_by_place(self) -> Bool {
  @occasion.twist == :masked and @phase is :dancing | :guessing
}
