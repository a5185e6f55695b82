// What the player is told of her latest point, in a pause and at the question.
import ./masks { Masks, allowed }
import ./party { Guest }
import ./points { Pointing }

// Whom the line names, and who is marked in the room.
pub data Reminder { round: Int, named: Guest?, picked_out: Guest? }

// This is the player's own point and no more, so it doesn't depend on who has the secret.
pub fn recall(pointing: Pointing, masks: Masks) -> Reminder? {
  claim result?.round == pointing.latest?.round

  // It takes no mask off, and follows none for her.
  claim if result is some(reminder) and pointing.latest is some(latest) {
    match (masks, latest.way) {
      (:not_worn, _) | (:off, :by_name) =>
        reminder.named == latest.guest and reminder.picked_out == latest.guest
      (:on, :by_name) => reminder.named == latest.guest and reminder.picked_out is none
      (:on | :off, :by_place) => reminder.named is none and reminder.picked_out is none
    }
  }

  // She isn't reminded of one guest, and then judged as if she'd last pointed at another, unless
  // the point that's recalled was left out.
  claim if result is some(reminder) and reminder.named is some(named) {
    every round, guest in pointing.standing {
      round < reminder.round
        or (round == reminder.round and (guest == named or pointing.latest?.is_left_out == true))
    }
  }

  point = try pointing.latest
  may_show = allowed(masks, point.way)
  Reminder {
    round: point.round,
    named: if may_show.name { point.guest } else { none },
    picked_out: if may_show.plate { point.guest } else { none },
  }
}
