// Who whispers to whom at a party, and where that takes the secret.

pub const most_guests = 10

// Guests are numbered from 0.
pub type Guest = Int where 0 <= it < most_guests
pub type GuestCount = Int where 2 <= it <= most_guests

pub data Whisper { speaker: Guest, listener: Guest } where speaker != listener

pub fn Whisper.involves(self, guest: Guest) -> Bool { @speaker == guest or @listener == guest }

pub fn Whisper.reversed(self) -> Whisper { Whisper { speaker: @listener, listener: @speaker } }

// Who has the secret after this whisper. Only its keeper can pass it on.
pub fn Whisper.pass_on(self, keeper: Guest) -> Guest {
  if @speaker == keeper { @listener } else { keeper }
}

// The whispers that happen at the same time.
pub type Round { pub readonly whispers: List<Whisper> }
  // Nobody is in two whispers at once.
  claim every i, one in @whispers {
    every j, other in @whispers {
      i == j
        or (one.speaker != other.speaker
          and one.speaker != other.listener
          and one.listener != other.listener)
    }
  }

pub fn Round.new() -> Round { Round { whispers: [] } }

pub fn Round.involves(self, guest: Guest) -> Bool {
  @whispers.any(whisper => whisper.involves(guest))
}

// Returns false, and adds nothing, if either guest is already in a whisper.
pub fn Round.add(edit self, whisper: Whisper) -> Bool {
  claim result == not (old @involves(whisper.speaker) or old @involves(whisper.listener))
  claim @whispers == if result { old @whispers + [whisper] } else { old @whispers }

  if @involves(whisper.speaker) or @involves(whisper.listener) { return false }
  @whispers.push(whisper)
  true
}

// Who has the secret after this round.
pub fn Round.pass_on(self, keeper: Guest) -> Guest {
  @whispers.first_where(whisper => whisper.speaker == keeper)?.listener else keeper
}

pub type Party {
  pub readonly guest_count: GuestCount,
  pub readonly first_keeper: Guest,
  pub readonly rounds: List<Round>,
}
  // The secret starts with someone who is at the party, and nobody else is whispered to.
  claim @first_keeper < @guest_count
  claim every round in @rounds { is_among(round, @guest_count) }

fn is_among(round: Round, guest_count: GuestCount) -> Bool {
  round.whispers.all(whisper => whisper.speaker < guest_count and whisper.listener < guest_count)
}

pub fn Party.new(guest_count: GuestCount, first_keeper: Guest) -> Party {
  require first_keeper < guest_count

  Party { guest_count, first_keeper, rounds: [] }
}

pub fn Party.add(edit self, round: Round) {
  require is_among(round, @guest_count)

  @rounds.push(round)
}

pub fn Party.guests(self) -> List<Guest> { List.filled_by(@guest_count, guest => Guest(guest)) }

// The rule as the brief gives it, asked of one guest at a time. A guest holds the secret if she
// held it before and didn't speak, or if someone who held it has just whispered to her.
spec fn Party.holds(self, guest: Guest, rounds_over: Int) -> Bool {
  if rounds_over <= 0 or rounds_over > @rounds.size { return guest == @first_keeper }
  before = rounds_over - 1
  whispers = @rounds[before].whispers
  kept_it = @holds(guest, before) and whispers.all(whisper => whisper.speaker != guest)
  kept_it
    or (any whisper in whispers {
      whisper.listener == guest and @holds(whisper.speaker, before)
    })
}

pub fn Party.keeper_after(self, rounds_over: Int) -> Guest {
  require 0 <= rounds_over <= @rounds.size

  // Exactly one guest holds the secret, and this is who.
  claim result < @guest_count
  claim every guest: Guest { @holds(guest, rounds_over) == (guest == result) }

  if rounds_over == 0 { return @first_keeper }
  @rounds[rounds_over - 1].pass_on(@keeper_after(rounds_over - 1))
}

pub fn Party.last_keeper(self) -> Guest {
  claim every guest: Guest { @holds(guest, @rounds.size) == (guest == result) }

  @keeper_after(@rounds.size)
}

// The whisper that carries the secret in a round, if it moves at all.
pub fn Party.pass_in(self, round: Int) -> Whisper? {
  require 0 <= round < @rounds.size
  claim if result is some(pass) {
    @rounds[round].whispers.has(pass)
      and pass.speaker == @keeper_after(round)
      and pass.listener == @keeper_after(round + 1)
  } else {
    @keeper_after(round + 1) == @keeper_after(round)
  }

  keeper = @keeper_after(round)
  @rounds[round].whispers.first_where(whisper => whisper.speaker == keeper)
}

// Everyone who had the secret, in order. A guest appears again if it came back to her.
pub fn Party.chain(self) -> List<Guest> {
  claim result == @keepers_until(@rounds.size)

  var keepers: List<Guest> = [@first_keeper]
  for round in 0..@rounds.size {
    if @pass_in(round) is some(pass) { keepers.push(pass.listener) }
  }

  keepers
}

spec fn Party.keepers_until(self, rounds_over: Int) -> [Guest] {
  if rounds_over <= 0 or rounds_over > @rounds.size { return [@first_keeper] }
  keeper = @keeper_after(rounds_over)
  @keepers_until(rounds_over - 1)
    + (if keeper == @keeper_after(rounds_over - 1) { [] } else { [keeper] })
}
