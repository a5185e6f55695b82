// Makes up a party from a seed. The idle whispers are chosen to mislead.
//
// A guest's trail is where the secret would go if she had it. Two trails join for good when a guest
// on one whispers to a guest on the other. They're mostly kept apart, so that a player who loses
// the secret isn't led back to it.
//
// Any change here gives old links other whispers.
import random { Rng }
import ./occasions { Occasion }
import ./party { Guest, Party, Round, Whisper }

// What happens to the keeper in a round.
type Fate = speaks | listens | is_left_alone

// A guest's appeal is multiplied by these if her whisper would join two trails. False ones may join
// more often, or the true one would stand out as the only one that never does.
const joining_true_trail = 0.02
const joining_false_trails = 0.15

pub fn arrange(occasion: Occasion, seed: u32) -> Party {
  var rng = random.new(seed)
  var party = Party(occasion.guest_count, Guest(rng.below(occasion.guest_count)))
  fates = if occasion.at_once == 1 {
    deal_lone_fates(occasion.round_count, edit rng)
  } else {
    deal_fates(occasion, edit rng)
  }

  for fate in fates {
    // allow(slow-guard): it looks at four whispers at most.
    party.add(next_round(party, fate, occasion.at_once, edit rng))
  }

  party
}

// The secret moves in three rounds out of five, and at least once someone whispers to its keeper.
fn deal_fates(occasion: Occasion, edit rng: Rng) -> List<Fate> {
  passes = (occasion.round_count * 3 + 2) / 5
  var fates = List.filled(passes, Fate.speaks)
  for index in 0..occasion.round_count - passes {
    fates.push(if index % 2 == 0 { :listens } else { :is_left_alone })
  }

  rng.shuffle(edit fates)

  // Naming one of two last listeners would win too often, unless the keeper is often neither.
  if occasion.at_once == 2 and rng.chance(0.35) {
    fates.swap(fates.find(:is_left_alone) else panic("the keeper never rests"), fates.size - 1)
  }

  fates
}

// With one whisper in a round, the secret only moves two or three times, which leaves rounds for
// the false trails to move in. Whoever hears a whisper has the secret unless the keeper is left
// alone, so the last pass comes in any of the last four rounds, and after it she is left alone.
// Otherwise naming the last listener would nearly always win.
fn deal_lone_fates(round_count: Int, edit rng: Rng) -> List<Fate> {
  passes = if rng.chance(0.25) { 3 } else { 2 }
  alone_at_end = rng.weighted([2.0, 2.0, 2.0, 1.0]) else panic("there are weights")
  var early = List.filled(passes - 1, Fate.speaks)
    + List.filled(round_count - passes - 1 - alone_at_end, Fate.is_left_alone)
  rng.shuffle(edit early)

  // In the first round, anyone who whispered to the keeper would join her trail.
  early.insert(1 + rng.below(early.size), :listens)
  early + [Fate.speaks] + List.filled(alone_at_end, Fate.is_left_alone)
}

fn next_round(party: Party, fate: Fate, at_once: Int, edit rng: Rng) -> Round {
  keeper = party.last_keeper()
  var free = party.guests().filter(guest => guest != keeper)
  on_trails = trail_ends(party)
  var whispers = List<Whisper>()
  match fate {
    :speaks => {
      listener = draw(edit free, edit rng, guest => {
        appeal_as_listener(party, keeper, guest)
          * scaled_if(on_trails.has(guest), joining_true_trail)
      })

      whispers.push(Whisper { speaker: keeper, listener })
    }
    :listens => {
      // Whoever has just passed it on is on no trail, but to repeat her whisper would give it away.
      speaker = draw(edit free, edit rng, guest => {
        appeal_as_gossip(party, guest) * scaled_if(on_trails.has(guest), joining_true_trail)
          * scaled_if(have_just_met(party, guest, keeper), 0.001)
      })

      whispers.push(Whisper { speaker, listener: keeper })
    }
    :is_left_alone => {}
  }

  while whispers.size < at_once and free.size >= 2 {
    // False trails keep moving, so that the true one isn't simply the longest.
    speaker = draw(edit free, edit rng, guest => {
      appeal_as_gossip(party, guest) * scaled_if(on_trails.has(guest), 3.0)
    })

    listener = draw(edit free, edit rng, guest => {
      would_join = on_trails.has(speaker) and on_trails.has(guest)
      appeal_as_listener(party, speaker, guest) * scaled_if(would_join, joining_false_trails)
    })

    whispers.push(Whisper { speaker, listener })
  }

  // The keeper's whisper was made first, and its place in the list mustn't give it away.
  rng.shuffle(edit whispers)
  var round = Round()
  for whisper in whispers {
    if not round.add(whisper) { panic("a guest was drawn twice") }
  }

  round
}

// Where each guest's trail has got to.
fn trail_ends(party: Party) -> List<Guest> {
  var ends = party.guests()
  for round in party.rounds { ends = ends.map(guest => round.pass_on(guest)) }
  ends
}

fn scaled_if(condition: Bool, factor: F64) -> F64 {
  if condition { factor } else { 1.0 }
}

// Takes a guest out of those who are free, favoring those with more appeal.
fn draw(edit free: List<Guest>, edit rng: Rng, appeal: fn(Guest) -> F64) -> Guest {
  free.remove(rng.weighted(free.map(guest => appeal(guest))) else panic("nobody is free"))
}

// Someone who has just heard a whisper, real or not, looks as if she has something to pass on. So
// does a former keeper, to a player who missed her passing it.
fn appeal_as_gossip(party: Party, guest: Guest) -> F64 {
  has_just_listened = latest_whispers(party).any(whisper => whisper.listener == guest)
  freshness(party, guest) * (if has_just_listened or party.chain().has(guest) { 3.0 } else { 1.0 })
}

// Whispering to someone who has just spoken tests the player's grip on the order.
fn appeal_as_listener(party: Party, speaker: Guest, guest: Guest) -> F64 {
  if have_just_met(party, speaker, guest) { return 0.1 }
  freshness(party, guest)
    * (if latest_whispers(party).any(whisper => whisper.speaker == guest) { 3.0 } else { 1.0 })
}

fn have_just_met(party: Party, one: Guest, other: Guest) -> Bool {
  latest_whispers(party).any(whisper => whisper.involves(one) and whisper.involves(other))
}

// Guests who have had nothing to do are brought in, so that the player can't rule them out.
fn freshness(party: Party, guest: Guest) -> F64 {
  if party.rounds.any(round => round.involves(guest)) { 1.0 } else { 4.0 }
}

fn latest_whispers(party: Party) -> List<Whisper> { party.rounds.last()?.whispers else [] }
