// The marks that are drawn over and under the guests.
import ./floor { Place }
import ./scene { Figure, whisper_gap }

pub fn translation(to: Place) -> Text { "translate({to.x.to_fixed(1)} {to.y.to_fixed(1)})" }

// A pool of light that gathers a speaker and her listener into a pair.
pub view Spotlight(speaker: Figure) {
  middle = speaker.at.moved(speaker.facing * whisper_gap / 2.0, 0.0)

  <ellipse class="spotlight" transform={translation(middle)} rx="76" ry="21"/>
}

// Marks the floor where a guest stood when she was pointed at.
pub view Ring(feet: Place) {
  <ellipse class="ring" transform={translation(feet)} rx="44" ry="14"/>
}

// Badges and tags are 32 high, and have to stay within the floor's `mark_reach`.
fn over_head(figure: Figure) -> Text { translation(figure.at.moved(0.0, -152.0)) }

// A speaker's bubble is an arrow, which points at the ear over her listener.
pub view Badge(figure: Figure) {
  <g transform={over_head(figure)}>
    match figure.pose.badge {
      :no_badge => {}
      :speech_bubble => <g class="bubble">
        <path
          transform="scale({figure.facing} 1)"
          d="M-20-16H30L47 0L30 16H18L16 28L4 16H-20A16 16 0 0 1-20-16Z"
        />
        <text x={2.0 * figure.facing} y="6">"psst"</text>
      </g>
      :ear => <g class="ear">
        <circle r="16"/>
        <path
          transform="scale({-figure.facing} 1)"
          d="M-6-3A6.5 6.5 0 1 1 7-3C7 3 1 3 1 7A3.5 3.5 0 0 1-6 7M3-3A2.5 2.5 0 0 0-2-3V-2A2 2 0 0 1-2 2"
        />
      </g>
    }
  </g>
}

// The secret is a sealed letter.
pub view Letter() {
  <g class="letter">
    <circle r="34"/>
    <circle r="25"/>
    <rect x="-18" y="-12" width="36" height="24" rx="3"/>
    <path d="M-17-11L0 3L17-11"/>
    <circle class="seal" cy="3" r="4.5"/>
  </g>
}

pub view FalseLetter() {
  <g class="false-letter">
    <rect x="-19" y="-14" width="38" height="28" rx="3"/>
    <text y="8">"?"</text>
  </g>
}

// A label over a guest's head.
pub view Tag(figure: Figure, text: Str, is_secret: Bool) {
  <g class="tag" class.gold={is_secret} transform={over_head(figure)}>
    <path d="M-66-16H66A16 16 0 0 1 66 16H8L0 25L-8 16H-66A16 16 0 0 1-66-16Z"/>
    <text y="7">{text}</text>
  </g>
}
