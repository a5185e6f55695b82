// Draws the party as it is at this moment.
import ./ballroom { Ballroom }
import ./cast { name_of }
import ./clock
import ./confetti { Confetti }
import ./floor { Place }
import ./layout
import ./marks { Badge, FalseLetter, Letter, Ring, Spotlight, Tag, translation }
import ./now
import ./person { Person }
import ./presses
import ./receipts
import ./scene { Figure, reach_above, reach_aside, reach_below }
import ./session

live game = session.game
live is_masked = @game.masks() == :on

pub view Room() {
  floor = layout.floor

  <svg
    class="room {floor.name}"
    class.choosing={@game.phase is :guessing}
    class.pointing={@game.takes_points()}
    style.--shape="{floor.shape()}"
    viewBox="0 0 {floor.width} {floor.height}"
    role="img"
    aria-label="A ballroom with {@game.party.guest_count} guests"
    on.pointerdown={presses.come_down_in_room(event)}
    on.pointerup={presses.lift_in_room()}
    on.pointerleave={presses.leave_room()}
  >
    <Ballroom floor={floor} occasion={@game.occasion}/>
    for figure in now.figures {
      if figure.pose == :speaking { <Spotlight speaker={figure}/> }
    }
    if receipts.latest is some(receipt) and receipt.has_ring(@game.masks()) {
      <Ring key={receipt.number} feet={receipt.feet}/>
    }
    // Those at the back are drawn first. A touch screen leaves :hover on whatever was tapped, so a
    // guest gets a new element as her mask comes off.
    for figure in now.figures.sorted_by(figure => figure.at.y) key (figure.guest, @is_masked) {
      <PlacedGuest figure={figure}/>
    }
    // The marks go over everyone, so that no guest can hide one.
    <g class="marks">
      if now.reminder?.picked_out is some(guest) {
        <NamePlate figure={now.figures[guest]}/>
      }
      if @game.shows_secret(clock.time) { <Secret/> }
      if now.false_keeper is some(guest) {
        <g class="supposed-secret" transform={in_hands(now.figures[guest].at)}>
          <FalseLetter/>
        </g>
      }
      for figure in now.figures { <Badge figure={figure}/> }
      if clock.cue is none { <Tags/> }
      if @game.is_won() { <Confetti floor={floor}/> }
    </g>
  </svg>
  <p class="sr-only receipt" role="status">
    if receipts.latest is some(receipt) { <span key={receipt.number}>"Noted."</span> }
  </p>
}

// The prompt has a button for each guest too, for those who don't use a pointer.
view PlacedGuest(figure: Figure) {
  <g
    class="guest {figure.pose.name}"
    role="presentation"
    transform={translation(figure.at)}
    on.pointerdown={presses.come_down_on_guest(figure)}
    on.click={presses.click_guest(figure.guest, event)}
  >
    <rect
      class="target"
      x={-reach_aside}
      y={-reach_above}
      width={2.0 * reach_aside}
      height={reach_above + reach_below}
      rx="24"
    />
    <Person figure={figure} is_masked={@is_masked} time={clock.time}/>
    if not @is_masked { <text class="name" y="27">{name_of(figure.guest)}</text> }
  </g>
}

// This lies over a guest's own name, and is narrow enough to clear her partner's in a whisper.
view NamePlate(figure: Figure) {
  <g class="name-plate" transform={translation(figure.at)}>
    <rect x="-34" y="5" width="68" height="30" rx="9"/>
    <text y="27">{name_of(figure.guest)}</text>
  </g>
}

fn in_hands(feet: Place) -> Text { translation(feet.moved(0.0, -36.0)) }

view Secret() {
  place = scene.secret_at(@game.party, now.figures, clock.time)
  opacity = if @game.phase is :dancing { min(-clock.time, 1.0) } else { 1.0 }

  <g class="secret" transform={in_hands(place)} opacity={opacity}><Letter/></g>
}

// These are only drawn before the first round and after the last.
view Tags() {
  if @game.shows_secret(clock.time) and @game.phase is not :dancing {
    <Tag figure={now.figures[now.keeper]} text="has the secret" is_secret={true}/>
  }
  if @game.outcome() is some(outcome) and outcome.verdict is not :right {
    <Tag figure={now.figures[outcome.answer]} text="your answer" is_secret={false}/>
  }
}
