// What each guest is seen to be doing in a round.
import ./party { Guest, Round, Whisper }
import ./timing { Act }

pub type Eyes = open | sidelong | shut
pub type Hand = lowered | at_mouth | on_heart
pub type Badge = no_badge | speech_bubble | ear

pub table Pose | is_moving: Bool | eyes: Eyes | hand: Hand | badge: Badge {
  standing     | false           | :open      | :lowered   | :no_badge
  walking      | true            | :open      | :lowered   | :no_badge
  speaking     | false           | :sidelong  | :at_mouth  | :speech_bubble
  listening    | false           | :shut      | :on_heart  | :ear
}

pub fn whisper_with(round: Round, guest: Guest) -> Whisper? {
  round.whispers.first_where(whisper => whisper.involves(guest))
}

// `changes_spot` says whether the guest will stand somewhere else after this round.
pub fn pose_of(guest: Guest, round: Round, act: Act, changes_spot: Bool) -> Pose {
  // A guest is shown speaking or listening just when she is.
  claim (result == :speaking)
    == (act == :whispering and round.whispers.any(whisper => whisper.speaker == guest))
  claim (result == :listening)
    == (act == :whispering and round.whispers.any(whisper => whisper.listener == guest))

  whisper = whisper_with(round, guest)
  is_speaker = whisper?.speaker == guest
  match act {
    :approaching => if is_speaker { :walking } else { :standing }
    :whispering if whisper is none => :standing
    :whispering => if is_speaker { :speaking } else { :listening }
    :parting => if is_speaker or changes_spot { :walking } else { :standing }
  }
}

// Only the speaker moves as two guests come together, and while they whisper they differ in their
// eyes, their hands and the badges over their heads.
pub proof fn speaker_and_listener_differ(
  round: Round,
  whisper: Whisper,
  changes_spot: (Bool, Bool),
) {
  require round.whispers.has(whisper)
  claim pose_of(whisper.speaker, round, :approaching, changes_spot.0).is_moving
  claim not pose_of(whisper.listener, round, :approaching, changes_spot.1).is_moving
  claim look_different(
    pose_of(whisper.speaker, round, :whispering, changes_spot.0),
    pose_of(whisper.listener, round, :whispering, changes_spot.1),
  )
}

spec fn look_different(one: Pose, other: Pose) -> Bool {
  one.eyes != other.eyes and one.hand != other.hand and one.badge != other.badge
}
