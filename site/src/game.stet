// One go at one party, from the handing over of the secret to the verdict.
import ./choreography { Formation }
import ./floor { Floor }
import ./host
import ./occasions { Occasion }
import ./party { Guest, Party }
import ./points { Pointing, Points, Way }
import ./retelling { explains, leads_to }
import ./scene { Staging }
import ./slips { Slip }
import ./timing { round_for_point, rounds_heard }
import ./verdict { Outcome, is_fair, judge }

// What the player is shown of her latest point: whom the line names, and who is marked in the room.
pub data Reminder { round: Int, named: Guest?, picked_out: Guest? }

// An example plays by itself with the secret showing, and never asks for an answer.
pub type Phase = example | waiting | dancing | guessing | over(Outcome)

pub type Game {
  pub readonly occasion: Occasion,
  pub readonly seed: u32,
  pub readonly party: Party,
  pub readonly formations: List<Formation>,
  pub readonly phase: Phase,
  // No other module sees these until they're in the outcome, so no view can give away a wrong one.
  points: Points = Points(),
  // This is for the reminder alone, and can be in the final round.
  latest_point: Pointing? = none,
}
  claim if @phase is :over(outcome) {
    outcome.points == @points and is_fair(outcome.verdict, @party, outcome.points, outcome.answer)
  }
  // The final round has the answer in place of a point.
  claim every round, guest in @points {
    0 <= round < @party.rounds.size - 1 and guest < @party.guest_count
  }
  // Each game starts with no points, and a party from memory never has any.
  claim if @phase is :example | :waiting or @occasion.twist == :hindsight {
    @points.is_empty() and @latest_point is none
  }
  // The latest point stands, is left out or is in the final round, and no later round has one.
  claim if @latest_point is some(latest) {
    latest.guest < @party.guest_count
      and (@points.get(latest.round) == latest.guest
        or latest.is_left_out
        or latest.round == @party.rounds.size - 1)
  }
  claim every round, _ in @points { @latest_point is some(latest) and round <= latest.round }

pub fn Game.new(occasion: Occasion, seed: u32) -> Game {
  claim result.phase is :waiting and result.occasion == occasion and result.seed == seed

  Game.at(host.arrange(occasion, seed), occasion, seed)
}

fn Game.at(party: Party, occasion: Occasion, seed: u32) -> Game {
  formations = choreography.plan(party.guests(), party.rounds, occasion.minglers, seed)
  Game { occasion, seed, party, formations, phase: :waiting }
}

pub fn Game.staging(self, floor: Floor) -> Staging { Staging(@party.rounds, @formations, floor) }

// Given the same whispers, everyone stands, walks and is posed in the same way, whoever has the
// secret.
pub proof fn movements_keep_the_secret(
  one: Party,
  other: Party,
  occasion: Occasion,
  seed: u32,
  floor: Floor,
  time: F64,
) {
  require one.guest_count == other.guest_count and one.rounds == other.rounds
  claim if Game.at(one, occasion, seed).staging(floor).figures_at(time) returns figures {
    if Game.at(other, occasion, seed).staging(floor).figures_at(time) returns other_figures {
      identical(figures, other_figures)
    }
  }
}

// This party's first four rounds show each thing that can happen to a keeper.
pub fn Game.example() -> Game { Game { ..Game(:garden, 1732), phase: :example } }

pub fn Game.start_music(edit self) {
  claim identical(self, Game {
    ..old self,
    phase: if old @phase is :waiting { :dancing } else { old @phase },
  })

  if @phase is :waiting { @phase = :dancing }
}

pub fn Game.stop_music(edit self) {
  claim identical(self, Game {
    ..old self,
    phase: if old @phase is :dancing { :guessing } else { old @phase },
  })

  if @phase is :dancing { @phase = :guessing }
}

pub fn Game.takes_points(self) -> Bool { @phase is :dancing and @occasion.twist != :hindsight }

// Until a whisper is half over, a point at its speaker could mean before it or after it.
fn is_ambiguous(party: Party, time: F64, guest: Guest) -> Bool {
  round = round_for_point(time, party.rounds.size) else return false
  rounds_heard(time, party.rounds.size) == round
    and party.rounds[round].whispers.any(whisper => whisper.speaker == guest)
}

// Notes whom the player was following at this time, and returns whether the point was taken.
pub fn Game.point(edit self, time: F64, guest: Guest, way: Way = :by_place) -> Bool {
  spec its_round = round_for_point(time, (old @party).rounds.size)
  spec is_judged = not is_ambiguous(old @party, time, guest)

  // Pointing tells her nothing, since neither of these depends on who has the secret.
  claim result
    == (@phase is :dancing
      and @occasion.twist != :hindsight
      and its_round is not none
      and guest < @party.guest_count)
  claim identical(self, Game { ..old self, points: @points, latest_point: @latest_point })

  // The last point in a round stands unless it's left out, and no other round's is touched.
  claim every round: Int {
    @points.get(round)
      == if result and is_judged and its_round == round and round < @party.rounds.size - 1 {
        some(guest)
      } else {
        (old @points).get(round)
      }
  }

  // Pointing at whoever has the secret at that moment never adds a wrong point.
  claim if guest == @party.keeper_after(rounds_heard(time, @party.rounds.size)) {
    every round, pointed in @points {
      (old @points).get(round) == pointed or pointed == @party.keeper_after(round + 1)
    }
  }

  // A press counts for the moment at which it came down, so it can arrive after a later point.
  claim if result and its_round is some(round) and round >= (old @latest_point?.round else 0) {
    @latest_point == Pointing { round, guest, way, is_left_out: not is_judged }
  } else {
    @latest_point == old @latest_point
  }

  round = round_for_point(time, @party.rounds.size) else return false
  if not @takes_points() or guest >= @party.guest_count { return false }
  is_left_out = is_ambiguous(@party, time, guest)

  // Her answer will replace one in the final round.
  if not is_left_out and round < @party.rounds.size - 1 { @points[round] = guest }
  if round >= (@latest_point?.round else 0) {
    @latest_point = Pointing { round, guest, way, is_left_out }
  }

  true
}

pub fn Game.reminder(self, is_paused: Bool) -> Reminder? {
  claim (result is not none)
    == (@latest_point is not none and (@phase is :guessing or (@phase is :dancing and is_paused)))

  // It's the player's own point and no more, so it doesn't depend on who has the secret.
  claim if result is some(reminder) and @latest_point is some(latest) {
    reminder.round == latest.round
      and if @occasion.twist != :masked or latest.way == :by_name {
        reminder.named == latest.guest
          and (reminder.picked_out == latest.guest
            or (@occasion.twist == :masked and @phase is :dancing))
      }
  }

  // It takes no mask off: no mask is singled out, even one that she pointed at by name.
  claim if result is some(reminder) and @occasion.twist == :masked and @phase is not :guessing {
    reminder.picked_out is none
  }

  // Nor does it follow a mask for her: one that she clicked stays a mask, even at the question.
  claim if result is some(reminder) and @occasion.twist == :masked {
    @latest_point?.way == :by_name or (reminder.named is none and reminder.picked_out is none)
  }

  // She isn't reminded of one guest, and then judged as if she'd last pointed at another, unless
  // the point that's recalled was left out.
  claim if result is some(reminder) and reminder.named is some(named) {
    every round, guest in @points {
      round < reminder.round
        or (round == reminder.round and (guest == named or @latest_point?.is_left_out == true))
    }
  }

  if not (@phase is :guessing or (@phase is :dancing and is_paused)) { return none }
  Pointing { round, guest, way, .. } = try @latest_point
  named = if @occasion.twist == :masked and way == :by_place { none } else { some(guest) }
  Reminder { round, named, picked_out: if @is_masked() { none } else { named } }
}

// The player gets one answer, and only once the music has stopped. Returns whether it was taken.
pub fn Game.answer(edit self, answer: Guest) -> Bool {
  claim result == (old @phase is :guessing and answer < @party.guest_count)
  claim if result {
    @phase is :over(outcome) and outcome.answer == answer
  } else {
    identical(self, old self)
  }

  claim identical(self, Game { ..old self, phase: @phase })

  if @phase is not :guessing or answer >= @party.guest_count { return false }
  @phase =
    :over(Outcome { answer, points: @points, verdict: judge(@party, answer, points: @points) })
  true
}

pub fn Game.outcome(self) -> Outcome? {
  if @phase is :over(outcome) { outcome } else { none }
}

pub fn Game.is_won(self) -> Bool {
  claim result == (@phase is :over(outcome) and outcome.answer == @party.last_keeper())

  @outcome()?.verdict == :right
}

// The slips that the player's answer is blamed on.
pub fn Game.slips(self) -> List<Slip> {
  claim result.is_empty()
    or (@phase is :over(outcome) and explains(@party, result, outcome.points, outcome.answer))

  // A winner is blamed for nothing, however she pointed.
  claim if @is_won() { result.is_empty() }
  claim if @phase is :over(outcome) {
    every slips: List<Slip> {
      if explains(@party, slips, outcome.points, outcome.answer) {
        leads_to(@party, result, outcome.answer) and result.size <= slips.size
      }
    }
  }

  @outcome()?.verdict.slips() else []
}

pub fn Game.shows_secret(self, time: F64) -> Bool {
  // It's invisible from the first round until the player has answered.
  claim if @phase is :guessing or (@phase is :dancing and time >= 0.0) { not result }

  // At a party from memory it isn't shown beforehand either, and at the others it is.
  claim if @phase is :waiting | :dancing and @occasion.twist == :hindsight { not result }
  claim if @phase is :waiting and @occasion.twist != :hindsight and time < 0.0 { result }
  claim if @phase is :over(_) { result }

  match @phase {
    :waiting | :dancing => time < 0.0 and @occasion.twist != :hindsight
    :guessing => false
    :example | :over(_) => true
  }
}

pub fn Game.is_masked(self) -> Bool { @occasion.twist == :masked and @phase is :waiting | :dancing }

// Whether the player may know a guest only by where she stands, as she still may just after the
// masks have come off.
pub fn Game.is_followed_by_place(self) -> Bool {
  @occasion.twist == :masked and @phase is :dancing | :guessing
}
