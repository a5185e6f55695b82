// The sentences that tell a player what happened. Rounds are counted from 1 in them.
import ./cast { name_of }
import ./occasions { Twist }
import ./party { Guest, Party, Round, Whisper }
import ./points { JudgedPoint, first_wrong }
import ./poses { whisper_with }
import ./reminder { Reminder }
import ./slips { Slip }
import ./verdict { Outcome }

const secrets: List<Text> = [
  "The duke’s mustache is glued on.",
  "The swan in the pond is two geese in a coat.",
  "Nobody here was actually invited.",
  "The orchestra only knows the one waltz.",
  "The countess has been the butler all along.",
  "The family ghost is on a salary.",
  "The admiral gets seasick in the bath.",
  "The ambassador made up his country.",
  "The punch is mostly soup.",
  "The portrait in the hall came with the frame.",
  "The baroness has never read her own memoirs.",
  "The cat inherits everything.",
  "The west wing is painted on.",
  "The bishop cheats at croquet.",
  "The prize marrow was bought in a shop.",
  "The host went to bed an hour ago.",
]

pub fn secret(seed: u32) -> Text { secrets[Int(seed) % secrets.size] }

pub fn chain(keepers: [Guest]) -> Text {
  if keepers is [only] { return "It never leaves {name_of(only)}" }
  keepers.map(name_of).join(" → ")
}

fn whispers_to(whisper: Whisper) -> Text {
  "{name_of(whisper.speaker)} whispers to {name_of(whisper.listener)}"
}

pub fn describe_round(round: Round) -> Text {
  round.whispers.map(whisper => "{whispers_to(whisper)}.").join(" ")
}

// What a round does to the secret.
pub fn narrate(party: Party, round: Int) -> Text {
  keeper = party.keeper_after(round)
  name = name_of(keeper)
  some(whisper) = whisper_with(party.rounds[round], keeper)
    else return "{name} isn’t in a whisper, and keeps the secret."

  if whisper.speaker == keeper {
    return "{name} passes the secret to {name_of(whisper.listener)}."
  }

  "{name} only listens to {name_of(whisper.speaker)}, and keeps the secret."
}

pub fn remind(reminder: Reminder) -> Text {
  whom = reminder.named.map(name_of) else "a mask"
  "You last pointed at {whom}, in round {reminder.round + 1}."
}

// What a screen reader is told in place of a point's mark.
pub fn describe_point(point: JudgedPoint) -> Text {
  if point.is_right() {
    return "You pointed at {name_of(point.guest)}, which was right."
  }

  "You pointed at {name_of(point.guest)}, which was wrong. {name_of(point.keeper)} had it."
}

// Where the player went wrong. It's none for a winner whose points were all right.
pub fn explanation(outcome: Outcome, party: Party, twist: Twist) -> Text? {
  answer = name_of(outcome.answer)
  has_points = not outcome.points.is_empty()
  match outcome.verdict {
    :right => {
      point = try first_wrong(outcome.points, party)
      (guest, keeper) = (name_of(point.guest), name_of(point.keeper))
      "You lost it on the way: in round {point.round + 1} you pointed at {guest}, and {keeper} had it."
    }
    :one_slip(slip) if has_points => "One slip fits your points. Perhaps you {describe_slip(slip)}."
    :one_slip(slip) => "One slip would explain it. Perhaps you {describe_slip(slip)}."
    :several_slips(slips) if has_points =>
      "It takes {slips.size} slips to fit your points. Perhaps you {describe_slips(slips)}."
    :several_slips(slips) => "No single slip leads to {answer}, but {slips.size} would. Perhaps you {describe_slips(slips)}."
    :unexplained => "Even a slip in every round wouldn’t lead to {answer}. Perhaps you had your eye on the wrong guest."
    :misfit(round, guest) => {
      finding = "No slips explain your choosing {name_of(guest)} in round {round + 1}."
      guess = if twist == :masked {
        "mixed up two masks"
      } else {
        "had your eye on the wrong guest"
      }

      // A right point is a misfit if no slips lead back to it from a wrong one.
      if JudgedPoint(party, round, guest).is_right() {
        "{finding} That point was right, but an earlier one wasn’t. Perhaps you {guess} before then."
      } else {
        "{finding} Perhaps you {guess}."
      }
    }
  }
}

fn describe_slips(slips: [Slip]) -> Text { slips.map(describe_slip).join(", then ") }

fn describe_slip(slip: Slip) -> Text {
  whisper = "{name_of(slip.whisper.speaker)}’s whisper to {name_of(slip.whisper.listener)} in round {slip.round + 1}"
  match slip.misreading {
    :missed => "missed {whisper}"
    :backwards => "read {whisper} backwards"
    :late => "thought that {whisper} came after round {slip.round + 2}"
    :early => "thought that {whisper} came before round {slip.round}"
  }
}

expect chain([0, 2]) == "Ada → Cleo"
expect chain([1]) == "It never leaves Basil"
