// Draws a guest's head, centered on the origin and turned to the right.
import ./cast { Character }
import ./poses { Pose }

const ink = "#2a1a26"

pub view Head(character: Character, pose: Pose) {
  <g fill={character.hair}><HairBehind character={character}/></g>
  <circle r="21" fill={character.skin}/>
  <g fill={character.hair}><HairAndHat character={character}/></g>
  <Face pose={pose}/>
}

pub view MaskedHead(pose: Pose) {
  <circle r="23" fill="#241a38"/>
  <path d="M-17-10H19V4Q17 19 2 21Q-15 19-17 4Z" fill="#f7f1e6"/>
  <path
    d="M-32-14Q-18-17-13-29Q1-37 15-29Q20-17 34-14Q16-13 1-6Q-14-13-32-14Z"
    fill="#171024"
    stroke="#c9a6e8"
    stroke-width="2"
    stroke-linejoin="round"
  />
  <Face pose={pose}/>
}

// A head by itself, for a button or a heading.
pub view Portrait(character: Character) {
  <svg class="portrait" viewBox="-38 -48 76 76" aria-hidden="true">
    <path d="M-22 30Q-20 16 0 16Q20 16 22 30Z" fill={character.color}/>
    <Head character={character} pose={:standing}/>
  </svg>
}

view Face(pose: Pose) {
  <g class="eyes-{pose.eyes.name}" fill={ink} stroke-linecap="round">
    match pose.eyes {
      :open => {
        <circle cx="-5" cy="1" r="2.3"/>
        <circle cx="9" cy="1" r="2.3"/>
        <path d="M-2 10Q2 13 6 10" fill="none" stroke={ink} stroke-width="1.8"/>
      }
      :sidelong => {
        <path
          d="M-3-1H7A5 5 0 0 1-3-1M10-1H19A4.5 5 0 0 1 10-1"
          fill="#fff"
          stroke={ink}
          stroke-width="1.2"
        />
        <circle cx="0" cy="1" r="2"/>
        <circle cx="12.5" cy="1" r="2"/>
        <ellipse cx="12" cy="11" rx="2.6" ry="3.2"/>
      }
      :shut => {
        <circle cx="-13" cy="8" r="4.5" fill="#f0566b" opacity="0.55"/>
        <circle cx="9" cy="8" r="4.5" fill="#f0566b" opacity="0.55"/>
        <path
          d="M-13 1Q-9 5-5 1M1 1Q5 5 9 1M-6 11Q-2 15 2 11"
          fill="none"
          stroke={ink}
          stroke-width="2"
        />
      }
    }
  </g>
}

view HairBehind(character: Character) {
  match character {
    :ada => <circle cx="-4" cy="-27" r="12"/>
    :cleo => <path d="M-25 17V-4A25 23 0 0 1 25-4V17Q0 22-25 17Z"/>
    :esme => <circle cy="-9" r="31"/>
    :gigi => <path d="M-20-8Q-33 8-23 19Q0 24 23 19Q33 8 20-8Z"/>
    :iris => <path d="M-26 32Q-30-24 0-24Q30-24 26 32Q0 24-26 32Z"/>
    else => {}
  }
}

view HairAndHat(character: Character) {
  match character {
    :ada => {
      <path d="M-22 4A22 24 0 1 1 22 0Q12-5 5-14Q-6-3-22 4Z"/>
      <path
        d="M-15-21Q-4-27 8-23"
        fill="none"
        stroke={character.color}
        stroke-width="4"
        stroke-linecap="round"
      />
    }
    :basil => {
      <path d="M2 6Q-4 3-10 9Q-3 11 2 8Q7 11 14 9Q8 3 2 6Z"/>
      <path d="M-16-13L-18-45H18L16-13Z" fill="#1f2440"/>
      <path d="M-16.5-22H16.5V-14H-16.5Z" fill={character.color}/>
      <rect x="-27" y="-15" width="54" height="6" rx="3" fill="#1f2440"/>
    }
    :cleo => {
      <path d="M-22-5A22 19 0 0 1 22-5Z"/>
      <path d="M-13-14Q-34-28-24-48Q-9-35-13-14Z" fill={character.color}/>
      <path d="M-23-11Q0-16 23-11" fill="none" stroke={character.color} stroke-width="5"/>
    }
    :dev => {
      <path d="M-21 3Q-19 24 1 25Q20 24 21 3Q16 16 2 16.5Q-15 16-21 3Z"/>
      <path d="M-23 1Q-29-27 1-35Q29-27 23 1Q14-5 2-12Q-11-5-23 1Z" fill={character.color}/>
      <path
        d="M2-12L-18-24M2-12Q12-22 14-29M-4-16Q3-24 3-33"
        fill="none"
        stroke="#b55f1b"
        stroke-width="1.6"
      />
    }
    :esme => {
      <path d="M-22-3A22 20 0 0 1 22-3Q0-17-22-3Z"/>
      <path
        d="M-20-20m-4-6a5 5 0 1 1 8 0a5 5 0 1 1 2 8a5 5 0 1 1-6 5a5 5 0 1 1-6-5a5 5 0 1 1 2-8Z"
        fill={character.color}
      />
      <circle cx="-20" cy="-20" r="3" fill="#fff3c9"/>
    }
    :felix => {
      <path d="M-22 3Q-27-20-10-24Q2-38 22-31Q15-27 23-21Q25-11 19-8Q2-9-10-13Q-17-6-22 3Z"/>
      <path
        d="M-5 1m-6 0a6 6 0 1 0 12 0a6 6 0 1 0-12 0M9 1m-6 0a6 6 0 1 0 12 0a6 6 0 1 0-12 0"
        fill="none"
        stroke={ink}
        stroke-width="1.3"
      />
    }
    :gigi => {
      <ellipse cy="-14" rx="36" ry="8" fill={character.color}/>
      <path d="M-18-16Q-17-35 0-35Q17-35 18-16Z" fill={character.color}/>
      <path d="M-18-19Q0-14 18-19" fill="none" stroke="#b83d7c" stroke-width="5"/>
    }
    :hugo => <path d="M-23-7Q-27 28 1 31Q27 28 22-7Q19 5 14 8Q11 17 2 17Q-8 17-11 8Q-19 5-23-7Z"/>
    :iris => {
      <path d="M-22 4A22 24 0 1 1 22 4Q10-4 1-15Q-9-4-22 4Z"/>
      <path
        d="M-13-20L-15-33L-6-27L1-38L8-27L17-33L15-20Q1-24-13-20Z"
        fill={character.color}
        stroke="#4b93b8"
      />
    }
    :jude => {
      <path d="M-22 5Q-24-14-10-18H14Q23-12 22-2Q6-11-12-8Z"/>
      <path
        d="M-29-11Q-27-31 2-31Q25-29 22-14Q-2-19-29-11ZM-3-30V-37H1V-30Z"
        fill={character.color}
      />
    }
  }
}
