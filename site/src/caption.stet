// Words over the room, which say what each round does to the secret while it can be seen.
import ./cast { name_of }
import ./clock
import ./layout
import ./now
import ./points { point_in }
import ./session
import ./words

pub view Caption() {
  live round = if session.game.shows_secret(clock.time) { clock.cue?.round } else { none }
  floor = layout.floor

  <div
    class="caption"
    role="status"
    style.--shape="{floor.shape()}"
    style.--headroom-share="{floor.headroom() / floor.height}"
  >
    if @round is some(round) {
      <p>
        <b>"Round {round + 1}. "</b>{words.narrate(session.game.party, round)}
      </p>
      if session.game.outcome() is some(outcome)
          and point_in(round, outcome.points, session.game.party) is some(point) {
        <p class.astray={not point.is_right()}>"You pointed at {name_of(point.guest)}."</p>
      } else if now.false_keeper is some(guest) {
        <p class="astray">"By now you may have been following {name_of(guest)}."</p>
      }
    }
  </div>
}
