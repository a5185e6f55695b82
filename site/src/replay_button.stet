// Plays or pauses a party whose secret is showing.
import icons { Icon }
import ./clock
import ./playback

pub view ReplayButton(...button) {
  <button ... on.click={playback.pause_or_resume()}>
    if clock.is_running {
      <Icon name={icons.pause}/>"Pause"
    } else {
      <Icon name={icons.play}/>
      if clock.cue is none { "Replay" } else { "Play on" }
    }
  </button>
}
