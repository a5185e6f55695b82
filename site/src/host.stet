// Makes up a party from a seed. The idle whispers are chosen to mislead.
import random { Rng }
import ./occasions { Occasion }
import ./party { Guest, Party, Round, Whisper }

// What happens to the keeper in a round.
type Fate = speaks | listens | is_left_alone

pub fn arrange(occasion: Occasion, seed: u32) -> Party {
  var rng = random.new(seed)
  var party = Party(occasion.guest_count, Guest(rng.below(occasion.guest_count)))
  fates = if occasion.at_once == 1 {
    deal_lone_fates(occasion.round_count, edit rng)
  } else {
    deal_fates(occasion.round_count, edit rng)
  }

  for fate in fates {
    // allow(slow-guard): it looks at four whispers at most.
    party.add(next_round(party, fate, occasion.at_once, edit rng))
  }

  party
}

// The secret moves in three rounds out of five, and at least once someone whispers to its keeper.
fn deal_fates(round_count: Int, edit rng: Rng) -> List<Fate> {
  passes = (round_count * 3 + 2) / 5
  var fates = List.filled(passes, Fate.speaks)
  for index in 0..round_count - passes {
    fates.push(if index % 2 == 0 { :listens } else { :is_left_alone })
  }

  rng.shuffle(edit fates)
  fates
}

// With one whisper in a round, whoever hears it has the secret unless the keeper is left alone. So
// the last pass is as likely to come in any of the last three rounds, and after it the keeper is
// left alone. Otherwise naming the last listener would nearly always win.
fn deal_lone_fates(round_count: Int, edit rng: Rng) -> List<Fate> {
  alone_at_end = rng.below(3)
  var early = List.filled(round_count - 4, Fate.speaks)
    + [Fate.listens]
    + List.filled(2 - alone_at_end, Fate.is_left_alone)
  rng.shuffle(edit early)
  early + [Fate.speaks] + List.filled(alone_at_end, Fate.is_left_alone)
}

fn next_round(party: Party, fate: Fate, at_once: Int, edit rng: Rng) -> Round {
  keeper = party.last_keeper()
  var free = party.guests().filter(guest => guest != keeper)
  var whispers = List<Whisper>()
  match fate {
    :speaks => {
      listener = draw(edit free, edit rng, guest => appeal_as_listener(party, keeper, guest))
      whispers.push(Whisper { speaker: keeper, listener })
    }
    :listens => {
      speaker = draw(edit free, edit rng, guest => appeal_as_gossip(party, guest))
      whispers.push(Whisper { speaker, listener: keeper })
    }
    :is_left_alone => {}
  }

  while whispers.size < at_once and free.size >= 2 {
    speaker = draw(edit free, edit rng, guest => appeal_as_gossip(party, guest))
    listener = draw(edit free, edit rng, guest => appeal_as_listener(party, speaker, guest))
    whispers.push(Whisper { speaker, listener })
  }

  // The keeper's whisper was made first, and its place in the list mustn't give it away.
  rng.shuffle(edit whispers)
  var round = Round()
  for whisper in whispers {
    if not round.add(whisper) { panic("a guest was drawn twice") }
  }

  round
}

// Takes a guest out of those who are free, favoring those with more appeal.
fn draw(edit free: List<Guest>, edit rng: Rng, appeal: fn(Guest) -> F64) -> Guest {
  free.remove(rng.weighted(free.map(guest => appeal(guest))) else panic("nobody is free"))
}

// Someone who has just heard a whisper, real or not, looks as if she has something to pass on. So
// does a former keeper, to a player who missed her passing it.
fn appeal_as_gossip(party: Party, guest: Guest) -> F64 {
  has_just_listened = latest_whispers(party).any(whisper => whisper.listener == guest)
  freshness(party, guest) * (if has_just_listened or party.chain().has(guest) { 3.0 } else { 1.0 })
}

// Whispering to someone who has just spoken tests the player's grip on the order.
fn appeal_as_listener(party: Party, speaker: Guest, guest: Guest) -> F64 {
  latest = latest_whispers(party)
  if latest.any(whisper => whisper.involves(speaker) and whisper.involves(guest)) { return 0.1 }
  freshness(party, guest)
    * (if latest.any(whisper => whisper.speaker == guest) { 3.0 } else { 1.0 })
}

// Guests who have had nothing to do are brought in, so that the player can't rule them out.
fn freshness(party: Party, guest: Guest) -> F64 {
  if party.rounds.any(round => round.involves(guest)) { 1.0 } else { 4.0 }
}

fn latest_whispers(party: Party) -> List<Whisper> { party.rounds.last()?.whispers else [] }
