// How to play, with a picture of a whisper that's drawn just as it is in the room.
import ./floor { Place }
import ./lobby
import ./marks { Badge, Spotlight, translation }
import ./person { Person }
import ./scene { Figure, whisper_gap }
import ./session

const speaker = Figure { guest: 1, at: Place { x: 0.0, y: 0.0 }, pose: :speaking, progress: 0.5 }

const listener = Figure {
  guest: 0,
  at: Place { x: whisper_gap, y: 0.0 },
  pose: :listening,
  facing: -1.0,
  progress: 0.5,
}

pub view Guide() {
  <section class="panel guide">
    <header>
      <h2>"How to read a whisper"</h2>
      if session.game.phase is :waiting {
        <button class="link" on.click={lobby.show_example()}>"See an example"</button>
      }
    </header>
    <div class="example">
      <p><strong>"The speaker"</strong>" walks over, leans in and cups a hand."</p>
      <svg viewBox="-48 -172 162 196" aria-hidden="true">
        <Spotlight speaker={speaker}/>
        for figure in [listener, speaker] {
          <g transform={translation(figure.at)}>
            <Person figure={figure} is_masked={false} time={0.0}/>
          </g>
          <Badge figure={figure}/>
        }
      </svg>
      <p><strong>"The listener"</strong>" stays put, with eyes shut."</p>
    </div>
    <p>
      "The secret moves only when "
      <em>"its keeper speaks"</em>
      ". Every other whisper is about nothing, even one to the keeper."
    </p>
  </section>
}
