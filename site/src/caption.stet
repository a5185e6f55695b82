// Words over the room, which say what each round does to the secret while it can be seen.
import ./session
import ./words

pub view Caption() {
  live round = if session.game.shows_secret(session.time) { session.cue?.round } else { none }
  live slip = session.game.slips().first_where(slip => slip.round == @round)

  <div class="caption" role="status">
    if @round is some(round) {
      <p>
        <b>"Round {round + 1}. "</b>{words.narrate(session.game.party, round)}
      </p>
      if @slip is some(slip) {
        <p class="slip">"Perhaps you {words.describe_slip(slip)}."</p>
      }
    }
  </div>
}
