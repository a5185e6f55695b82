import ./blame
import ./scripts { letter }

test "a party is the size that its occasion promises" (occasion: Occasion, seed: u32) {
  party = arrange(occasion, seed)
  expect party.guest_count == occasion.guest_count
  expect party.rounds.size == occasion.round_count
  expect party.rounds.all(round => round.whispers.size == occasion.at_once)
}

test "the secret moves three times, or twice if whispers come singly, and its keeper is whispered to" (
  occasion: Occasion,
  seed: u32,
) {
  party = arrange(occasion, seed)
  expect party.chain().size >= if occasion is :tea | :morning { 3 } else { 4 }
  var approaches = 0
  for index, round in party.rounds {
    approaches += round.whispers.count(whisper => whisper.listener == party.keeper_after(index))
  }

  expect approaches >= 1
}

test "a seed gives the same party each time, and another seed gives another" {
  expect arrange(:supper, 7) == arrange(:supper, 7)
  expect arrange(:supper, 7) != arrange(:supper, 8)
}

fn script_of(party: Party) -> Text {
  rounds = party.rounds.map(round => {
    round.whispers.map(whisper => letter(whisper.speaker) + letter(whisper.listener)).join(" ")
  })

  "{letter(party.first_keeper)}: {rounds.join(", ")}"
}

// If this fails, links that people have already shared would open other parties.
test "a link opens the party that it always has" {
  expect script_of(arrange(:tea, 2)) == "A: DC, BD, DC, AB, DB, CD, DA, BD"
  expect script_of(arrange(:garden, 2)) == "A: AC EF, FD BE, EA CF, FB AC, CE BA, EB CA"
  expect script_of(arrange(:supper, 2))
    == "A: AF GE CH, EB DA CF, AE BG CD, GA FB ED, HF CD BG, DB GH AC, HD AF BC, ED HB CA"
  expect script_of(arrange(:embassy, 2))
    == "B: AF HB DG JI, EH GJ FD BA, FE GI DC JB, CJ ED IF AG, BC FJ GE DA, GC JB IE HD, BG CI EF DJ, JC GE ID FA, AG BI HJ FE, BC EH DA JF"
  expect script_of(arrange(:masquerade, 2))
    == "A: AF EC, GF EA, BA DE, FB EG, BD AE, EF DA, AB EC, DB CA"
  expect script_of(arrange(:midnight, 2))
    == "B: ED AF BH JI, CJ HA GE DB, JH EC DF GA, FJ BD HE CG, AC JB GH DF, JE FA GC HD, DG BJ CH EA, JF GC HE AD, EJ AH IG FB, BE CF GA HJ, JC AB FG EH, GJ FB EI HA"
  expect script_of(arrange(:morning, 2)) == "A: DE, CD, ED, AC, EC, BE, DA, CD"
}

test "naming the first keeper, or whoever was last whispered to, usually loses" {
  parties = List.filled_by(200, seed => arrange(:garden, u32(seed)))
  expect parties.count(party => party.last_keeper() == party.first_keeper) < 70
  expect parties.count(party => party.last_keeper() == party.rounds[5].whispers[0].listener) < 100
}

fn many_parties(occasion: Occasion) -> List<Party> {
  List.filled_by(1000, seed => arrange(occasion, u32(seed)))
}

// How often a player wins, in percent, if she draws one of her guesses evenly at each party.
fn win_rate(parties: [Party], guesses: fn(Party) -> List<Guest>) -> F64 {
  wins = parties.sum(party => {
    named = guesses(party)
    F64(named.count(guest => guest == party.last_keeper())) / F64(named.size)
  })

  100.0 * wins / F64(parties.size)
}

fn usually_loses(parties: [Party], guess: fn(Party) -> Guest) -> Bool {
  win_rate(parties, party => [guess(party)]) < 50.0
}

// The guests who tie for the most of something.
fn leaders(party: Party, measure: fn(Guest) -> Int) -> List<Guest> {
  most = party.guests().map(guest => measure(guest)).max()
  party.guests().filter(guest => measure(guest) == most)
}

// Where the secret would go in these rounds if this guest had it, starting with her.
fn trail_from(guest: Guest, rounds: [Round]) -> List<Guest> {
  var trail: List<Guest> = [guest]
  for whisper in rounds.flat_map(round => round.whispers) {
    if whisper.speaker == trail.last() { trail.push(whisper.listener) }
  }

  trail
}

fn end_of_trail(guest: Guest, rounds: [Round]) -> Guest {
  trail_from(guest, rounds).last() else panic("a trail has a start")
}

fn where_most_trails_end(party: Party, rounds: [Round]) -> List<Guest> {
  ends = party.guests().map(guest => end_of_trail(guest, rounds))
  leaders(party, guest => ends.count(end => end == guest))
}

test "following a wrong guest from the start, or naming a last listener, wins under 35%" {
  parties = many_parties(each(Occasion.all))
  expect win_rate(parties, party => {
    wrong = party.guests().filter(guest => guest != party.first_keeper)
    wrong.map(guest => end_of_trail(guest, party.rounds))
  }) < 35.0

  expect win_rate(parties, party => latest(party, 1)[0].whispers.map(whisper => whisper.listener))
    < 35.0
}

fn latest(party: Party, count: Int) -> [Round] { party.rounds[party.rounds.size - count..] }

test "naming the guest at whom most trails end usually loses, over all the rounds or the last two" {
  parties = many_parties(each(Occasion.all))
  expect win_rate(parties, party => where_most_trails_end(party, party.rounds)) < 50.0
  expect win_rate(parties, party => where_most_trails_end(party, latest(party, 2))) < 50.0
}

test "on the morning after, following one trail in place of remembering them all usually loses" {
  parties = many_parties(:morning)
  expect usually_loses(
    parties,
    party => end_of_trail(party.rounds[0].whispers[0].speaker, party.rounds),
  )
  expect win_rate(parties, party => {
    longest = leaders(party, guest => trail_from(guest, party.rounds).size)
    longest.map(guest => end_of_trail(guest, party.rounds))
  }) < 50.0
}

test "at every occasion, a guess that's made from just one whisper usually loses" {
  occasion = each(Occasion.all)
  parties = many_parties(occasion)
  for round in 0..occasion.round_count {
    for place in 0..occasion.at_once {
      expect usually_loses(parties, party => party.rounds[round].whispers[place].listener)
      expect usually_loses(parties, party => party.rounds[round].whispers[place].speaker)
    }
  }
}

fn has_repeat(party: Party) -> Bool {
  for index, round in party.rounds[1..] {
    if round.whispers.any(whisper => party.rounds[index].whispers.has(whisper)) { return true }
  }

  false
}

// A repeat stands out, and would nearly always be to the keeper.
test "a whisper is seldom repeated in the next round" {
  parties = many_parties(each(Occasion.all))
  expect parties.count(has_repeat) * 20 < parties.size
}

// She takes any whisper that the keeper is in for a pass.
fn guess_without_direction(party: Party) -> Guest {
  var keeper = party.first_keeper
  for round in party.rounds {
    whisper = round.whispers.first_where(whisper => whisper.involves(keeper)) else continue
    keeper = if whisper.speaker == keeper { whisper.listener } else { whisper.speaker }
  }

  keeper
}

// She only counts, and names whoever has heard the most and passed on the least.
fn guesses_without_order(party: Party) -> List<Guest> {
  whispers = party.rounds.flat_map(round => round.whispers)
  leaders(party, guest => {
    heard = whispers.count(whisper => whisper.listener == guest)
    heard
      - whispers.count(whisper => whisper.speaker == guest)
      + (if guest == party.first_keeper { 1 } else { 0 })
  })
}

fn idle_for_longest(party: Party) -> List<Guest> {
  leaders(party, guest => -(party.rounds.find_last_where(round => round.involves(guest)) else -1))
}

test "at every occasion, a player who ignores who approached whom, or the order, usually loses" {
  occasion = each(Occasion.all)
  parties = many_parties(occasion)
  expect usually_loses(parties, guess_without_direction)
  expect win_rate(parties, guesses_without_order) < 50.0
  expect win_rate(parties, idle_for_longest) < 50.0
  expect usually_loses(parties, party => party.first_keeper)
  for guest in 0..occasion.guest_count { expect usually_loses(parties, _ => Guest(guest)) }
}

// A screen reader hears a round's whispers in this order.
test "the whisper that carries the secret is as likely to be listed in one place as another" {
  occasion = each(Occasion.all)
  var passes = List.filled(occasion.at_once, 0)
  for party in many_parties(occasion) {
    for index, round in party.rounds {
      place = round.whispers.find_where(whisper => whisper == party.pass_in(index)) else continue
      passes[place] += 1
    }
  }

  fair_share = passes.sum() / passes.size
  expect passes.all(count => (count - fair_share).abs() * 5 < fair_share)
}

test "most wrong answers come down to one or two slips" (occasion: Occasion) {
  var wrong = 0, explained = 0
  for seed in 0..10 {
    party = arrange(occasion, u32(seed))
    wrong += party.guest_count - 1
    explained += party.guests().count(answer => blame.explain(party, answer)?.size is some(1..=2))
  }

  expect explained * 4 > wrong * 3
}
