// The timeline of all the whispers, with the secret's true trail and the one that a slip would
// give.
import ./cast { character_of }
import ./chart { Arrow, column_x }
import ./clock
import ./party { Guest, Party }
import ./playback
import ./points { JudgedPoint, point_in }
import ./portrait { Head }
import ./replay_button { ReplayButton }
import ./slips { Misreading, Slip }
import ./trails { Leg, keepers_on, trail }
import ./verdict { Outcome }
import ./words

live shown_round = clock.cue?.round

pub view Timeline(party: Party, outcome: Outcome) {
  live slips = outcome.verdict.slips()
  live truth = trail(party, [])
  live supposed = trail(party, @slips)

  <section class="panel timeline">
    <header>
      <h2>"Every whisper"</h2>
      <ReplayButton class="small"/>
    </header>
    <dl>
      <dt class="true">"The true chain"</dt>
      <dd>{words.chain(party.chain())}</dd>
      if not @slips.is_empty() {
        <dt class="supposed">
          if @slips.size == 1 { "With the slip" } else { "With the slips" }
        </dt>
        <dd>{words.chain(keepers_on(@supposed))}</dd>
      }
    </dl>
    <Heads party={party}/>
    for round in 0..party.rounds.size {
      <RoundBand
        party={party}
        round={round}
        slips={@slips}
        truth={@truth[round]}
        supposed={@supposed[round]}
        point={point_in(round, outcome.points, party)}
      />
    }
    <Ends party={party} answer={outcome.answer}/>
    if not outcome.points.is_empty() {
      <p>"Your points have a check if they were right, and a cross if they were wrong."</p>
    }
    <p>"Choose a round to see it again, with the secret showing."</p>
  </section>
}

view Heads(party: Party) {
  <svg class="heads" viewBox="0 0 {chart.width} 52" aria-hidden="true">
    for guest in party.guests() {
      character = character_of(guest)
      <g transform="translate({column_x(guest, party)} 23)">
        <g transform="scale(0.48)"><Head character={character} pose={:standing}/></g>
        <text y="25" fill={character.color}>{character.title}</text>
      </g>
    }
  </svg>
}

view RoundBand(
  party: Party,
  round: Int,
  slips: [Slip],
  truth: Leg,
  supposed: Leg,
  point: JudgedPoint?,
) {
  band = chart.band_of(party, round, slips, point is not none)
  remark = point.map(judged => " {words.describe_point(judged)}") else ""

  <button
    class="plain band"
    aria-current={if @shown_round == round { "step" } else { "false" }}
    on.click={playback.replay(round, round)}
    aria-label="Round {round + 1}. {words.describe_round(party.rounds[round])}{remark}"
  >
    <svg viewBox="0 0 {chart.width} {band.height}" aria-hidden="true">
      <text class="number" x="12" y={band.height / 2.0 + 4.0}>"{round + 1}"</text>
      for guest in party.guests() {
        <path
          class="column"
          d="M{column_x(guest, party)} 0v{band.height}"
          stroke={character_of(guest).color}
        />
      }
      if supposed != truth {
        <path class="trail supposed" d={chart.outline_of(supposed, band, party)}/>
      }
      <path class="trail true" d={chart.outline_of(truth, band, party)}/>
      for arrow in band.arrows { <WhisperArrow arrow={arrow} party={party}/> }
      if point is some(judged) {
        <PointMark
          x={column_x(judged.guest, party)}
          y={(band.foot + band.height) / 2.0}
          is_right={judged.is_right()}
        />
      }
    </svg>
  </button>
}

view PointMark(x: F64, y: F64, is_right: Bool) {
  <g class="point" class.right={is_right} class.wrong={not is_right} transform="translate({x} {y})">
    if is_right {
      <circle r="8"/><path d="M-4 0L-1 3L4-3"/>
    } else {
      <rect x="-7.5" y="-7.5" width="15" height="15" rx="2"/><path d="M-3-3L3 3M3-3L-3 3"/>
    }
  </g>
}

table label_of(misreading: Misreading) -> Str {
  :missed    => "missed?"
  :backwards => "backwards?"
  :late      => "out of order?"
  :early     => "out of order?"
}

// An arrow starts with a dot at the speaker, and points at the listener.
view WhisperArrow(arrow: Arrow, party: Party) {
  from = column_x(arrow.whisper.speaker, party)
  to = column_x(arrow.whisper.listener, party)
  way = if to > from { 1.0 } else { -1.0 }

  <g class="arrow" class.pass={arrow.is_pass} transform="translate(0 {arrow.y})">
    if arrow.misreading is some(misreading) {
      <rect
        class="blamed"
        x={min(from, to) - 9.0}
        y="-8"
        width={(to - from).abs() + 18.0}
        height="16"
        rx="8"
      />
      <text class="label" x={((from + to) / 2.0).clamp(60.0, chart.width - 40.0)} y="-12">
        {label_of(misreading)}
      </text>
    }
    <line x1={from} x2={to - way * 6.0}/>
    <circle cx={from} r="3.5"/>
    <path d="M{to} 0l{-way * 9.0} -5v10Z"/>
  </g>
}

// The foot of the timeline marks the keeper's column, and the player's answer if that's another.
view Ends(party: Party, answer: Guest) {
  keeper = party.last_keeper()

  <svg class="ends" viewBox="0 0 {chart.width} 26" aria-hidden="true">
    <g class="true" transform="translate({column_x(keeper, party)} 11)">
      <circle r="11"/><path d="M-5 0L-1 4L5-4"/>
    </g>
    if answer != keeper {
      <g class="supposed" transform="translate({column_x(answer, party)} 11)">
        <circle r="11"/><path d="M-4-4L4 4M4-4L-4 4"/>
      </g>
    }
  </svg>
}
