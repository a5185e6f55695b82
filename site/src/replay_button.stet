// Plays or pauses a party whose secret is showing.
import icons { Icon }
import ./session

pub view ReplayButton(...button) {
  <button ... on.click={session.pause_or_resume()}>
    if session.is_running {
      <Icon name={icons.pause}/>"Pause"
    } else {
      <Icon name={icons.play}/>
      if session.cue is none { "Replay" } else { "Play on" }
    }
  </button>
}
