// Draws a whole guest, with her feet at the origin.
import math { pi }
import ./cast { Character, character_of }
import ./portrait { Head, MaskedHead }
import ./poses { Hand, Pose }
import ./scene { Figure }
import ./timing { eased }

const cloak_color = "#3b2a5e"

// `time` sets how far she has swayed, so that she stops when the music does.
pub view Person(figure: Figure, is_masked: Bool, time: F64) {
  <ellipse cy="1" rx="31" ry="8" fill="#000" opacity="0.25"/>
  <g
    class="body"
    transform="translate(0 {-bounce(figure)}) scale({figure.facing} 1) rotate({lean(figure, time)})"
  >
    if is_masked {
      <MaskedBody pose={figure.pose}/>
    } else {
      <Body character={character_of(figure.guest)} pose={figure.pose}/>
    }
  </g>
}

fn bounce(figure: Figure) -> F64 {
  if figure.pose.is_moving { 6.0 * (3.0 * pi * figure.progress).sin().abs() } else { 0.0 }
}

// In degrees, toward the way that she's facing.
fn lean(figure: Figure, time: F64) -> F64 {
  settled = eased(7.0 * min(figure.progress, 1.0 - figure.progress))
  match figure.pose {
    :standing => 2.5 * figure.facing * (pi * time).sin()
    :walking => 4.0 * settled
    :speaking => 13.0 * settled
    :listening => -2.0 * settled
  }
}

view Body(character: Character, pose: Pose) {
  match character.dress {
    :gown => {
      <path
        d="M-12-72Q0-78 12-72L9-52C23-42 30-20 31-3Q0 8-31-3C-30-20-23-42-9-52Z"
        fill={character.color}
      />
      <path d="M-9-52C-23-42-30-20-31-3Q-22 0-13 1Q-15-28-4-52Z" fill="#000" opacity="0.13"/>
      <path
        d="M-10-52H10M-29-12Q0-2 29-12"
        fill="none"
        stroke="#fff"
        stroke-width="3"
        opacity="0.7"
      />
    }
    :tailcoat => {
      <path d="M-11-36H11L10-4H16V2H2L0-24L-2 2H-12Z" fill="#2b2438"/>
      <path d="M-15-71Q0-79 15-71L16-40L19-18L3-35L-21-14L-16-40Z" fill={character.color}/>
      <path d="M-15-71L-16-40L-21-14L-10-24L-8-74Z" fill="#000" opacity="0.13"/>
      <path d="M-5-75H9L2-46Z" fill="#fff"/>
      <path d="M-4-71L8-64V-71L-4-64Z" fill="#2b2438"/>
    }
  }
  <g transform="translate(0 -94)"><Head character={character} pose={pose}/></g>
  <Arms hand={pose.hand} sleeve={character.color}/>
}

view MaskedBody(pose: Pose) {
  <path
    d="M-13-74Q0-80 13-74C23-56 28-24 29-3Q0 8-29-3C-28-24-23-56-13-74Z"
    fill={cloak_color}
    stroke="#c9a6e8"
    stroke-width="1.5"
  />
  <path d="M2-70L10 2H-4Z" fill="#a3305c"/>
  <g class="masked" transform="translate(0 -94)"><MaskedHead pose={pose}/></g>
  <Arms hand={pose.hand} sleeve={cloak_color}/>
}

view Arms(hand: Hand, sleeve: Literal) {
  outline = match hand {
    :lowered => "M-13-68Q-22-57-21-46M13-68Q22-57 21-46"
    :at_mouth => "M-13-68Q-28-58-19-48M12-68Q31-62 25-79"
    :on_heart => "M-13-68Q-23-50-5-57M13-68Q23-50 5-57"
  }

  <g class="hand-{hand.name}" stroke-linecap="round" fill="#fffaf0">
    <path d={outline} fill="none" stroke="#000" stroke-width="9" opacity="0.18"/>
    <path d={outline} fill="none" stroke={sleeve} stroke-width="7"/>
    match hand {
      :lowered => {
        <circle cx="-21" cy="-43" r="4.5"/>
        <circle cx="21" cy="-43" r="4.5"/>
      }
      :at_mouth => {
        <circle cx="-16" cy="-47" r="4.5"/>
        <path
          d="M20-77Q23-87 18-97Q31-94 30-78Z"
          stroke="#fffaf0"
          stroke-width="2"
          stroke-linejoin="round"
        />
      }
      :on_heart => <ellipse cy="-59" rx="7" ry="5.5"/>
    }
  </g>
}
