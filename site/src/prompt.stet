// The strip under the room, which says what's happening and what to do next.
import icons { Icon }
import ./cast { character_of, name_of }
import ./clock
import ./highlights { rounds_to_misfit }
import ./lobby
import ./now
import ./playback
import ./portrait { Portrait }
import ./presses
import ./replay_button { ReplayButton }
import ./scorebook
import ./session
import ./verdict { Outcome }
import ./words

live party = session.game.party
live slips = session.game.slips()
live occasion = session.game.occasion

pub view Prompt() {
  <section class="prompt" class.reminding={now.reminder is not none} aria-label="The game">
    match session.game.phase {
      :example => <Example/>
      :waiting => <Waiting/>
      :dancing => <Dancing/>
      :guessing => <Guessing/>
      :over(outcome) => <Over outcome={outcome}/>
    }
  </section>
}

view Example() {
  <hgroup id="situation">
    <h2>"Everyone whispers. One guest has the secret."</h2>
    <p>
      "In this example you can see it. When you play, it’s invisible, and you have to say who ends up with it."
    </p>
  </hgroup>
  <div class="actions">
    <ReplayButton/>
    <button id="begin" class="primary" autofocus on.click={lobby.leave_example()}>
      "Join the party"<Icon name={icons.arrow_right}/>
    </button>
  </div>
}

view Waiting() {
  <hgroup id="situation">
    match @occasion.twist {
      :plain => {
        <h2>"{name_of(@party.first_keeper)} has the secret."</h2>
        <p>"It vanishes when the music starts. Follow it from whisper to whisper."</p>
      }
      :masked => {
        <h2>"The guest with the letter has the secret."</h2>
        <p>"The masks stay on until the music stops, so don’t look away."</p>
        <p class="sr-only">"It’s {name_of(@party.first_keeper)}."</p>
      }
      :hindsight => {
        <h2>"Somebody has the secret."</h2>
        <p>"You’ll only learn who had it first when the music stops. Remember every whisper."</p>
      }
    }
    if @occasion.twist != :hindsight {
      <p>"If you like, point as you go: tap whoever has it, or press their initial."</p>
    }
    <RepeatNotice/>
  </hgroup>
  <div class="actions">
    <button id="begin" class="primary" autofocus on.click={playback.start_music()}>
      <Icon name={icons.music}/>"Start the music"
    </button>
  </div>
}

view RepeatNotice() {
  if scorebook.is_repeat(session.game) {
    <p class="repeat">"You’ve answered this party before, so it isn’t scored."</p>
  }
}

// It's there even while it's empty, so that a screen reader notices it being filled. One that was
// away at the time hears it from whatever has the focus, which is described by it.
view ReminderLine() {
  <p id="reminder" aria-live="polite" aria-atomic="true">
    if now.reminder is some(reminder) { {words.remind(reminder)} }
  </p>
}

view Dancing() {
  live round = clock.cue?.round else 0

  <hgroup id="situation">
    <h2>
      if clock.is_running { "Follow the secret…" } else { "The band is waiting." }
    </h2>
    <ReminderLine/>
    <p>"Round {@round + 1} of {session.round_count}"</p>
  </hgroup>
  <div class="actions">
    <button
      class.primary={not clock.is_running}
      aria-describedby="reminder"
      autofocus
      on.click={playback.pause_or_resume()}
    >
      if clock.is_running {
        <Icon name={icons.pause}/>"Pause"
      } else {
        <Icon name={icons.play}/>"Carry on"
      }
    </button>
  </div>
  <p class="sr-only" role="status">
    if clock.cue is some(cue) { {words.describe_round(@party.rounds[cue.round])} }
  </p>
}

// The heading takes the focus, so that a key that was meant for Pause doesn't name a guest.
view Guessing() {
  <hgroup id="situation" tabindex="-1" aria-describedby="reminder" autofocus>
    <h2>"The music has stopped. Who has the secret?"</h2>
    <ReminderLine/>
    if @occasion.twist == :hindsight {
      <p>
        "It was handed to "
        <strong>{name_of(@party.first_keeper)}</strong>
        " before the first whisper."
      </p>
    } else {
      <p>"Choose a guest, in the room or here."</p>
    }
  </hgroup>
  <div class="suspects">
    for guest in @party.guests() {
      <button on.click={presses.click_guest(guest, event)}>
        <Portrait character={character_of(guest)}/>{name_of(guest)}
      </button>
    }
  </div>
}

view Over(outcome: Outcome) {
  keeper = name_of(@party.last_keeper())
  is_right = outcome.verdict is :right

  <hgroup id="situation" tabindex="-1" autofocus class={if is_right { "right" } else { "wrong" }}>
    if is_right {
      <h2>"Yes, {keeper} has it!"</h2>
      <p>"And since you ask: " <q>{words.secret(session.game.seed)}</q></p>
    } else {
      <h2>"Not {name_of(outcome.answer)}. {keeper} has it."</h2>
    }
    if words.explanation(outcome, @party, @occasion.twist) is some(explanation) {
      <p class.lapse={is_right}>{explanation}</p>
    }
    <RepeatNotice/>
  </hgroup>
  <div class="actions">
    if not @slips.is_empty() {
      <button on.click={playback.replay_slips()}>
        <Icon name={icons.eye}/>if @slips.size == 1 { "Watch the slip" } else { "Watch the slips" }
      </button>
    }
    if rounds_to_misfit(session.game) is some((first, last)) {
      <button on.click={playback.replay(first, last)}>
        <Icon name={icons.eye}/>"Watch it again"
      </button>
    }
    if is_right and @occasion.next() is some(next) {
      <button class="primary" on.click={lobby.go_to(next)}>
        "Next party"<Icon name={icons.arrow_right}/>
      </button>
    } else {
      <button class="primary" on.click={lobby.go_to(@occasion)}>"Play again"</button>
    }
  </div>
}
