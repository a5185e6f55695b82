// Words over the room, which say what each round does to the secret while it can be seen.
import ./cast { name_of }
import ./session
import ./words

pub view Caption() {
  live round = if session.game.shows_secret(session.time) { session.cue?.round } else { none }
  floor = session.floor

  <div
    class="caption"
    role="status"
    style.--shape="{floor.width / floor.height}"
    style.--headroom-share="{floor.headroom() / floor.height}"
  >
    if @round is some(round) {
      <p>
        <b>"Round {round + 1}. "</b>{words.narrate(session.game.party, round)}
      </p>
      if session.game.outcome()?.points.get(round) is some(guest) {
        <p class.astray={guest != session.game.party.keeper_after(round + 1)}>
          "You pointed at {name_of(guest)}."
        </p>
      } else if session.false_keeper is some(guest) {
        <p class="astray">"By now you may have been following {name_of(guest)}."</p>
      }
    }
  </div>
}
