// Lays out the timeline. Each guest has a column, and each round is a band across them all.
import ./party { Guest, Party, Whisper }
import ./slips { Misreading, Slip }
import ./trails { Leg }

pub const width = 340.0

// The rounds' numbers go to the left of the columns.
const gutter = 22.0
const row_height = 14.0
const label_height = 16.0
const point_height = 22.0

pub data Arrow { key whisper: Whisper, y: F64, is_pass: Bool, misreading: Misreading? }

// If the round has a point, its mark goes below the foot, where every trail has finished crossing.
pub data Band { arrows: List<Arrow>, foot: F64, height: F64 }

pub fn column_x(guest: Guest, party: Party) -> F64 {
  gutter + (width - gutter) * (F64(guest) + 0.5) / F64(party.guest_count)
}

// Whispers share a row if they don't overlap. One that's blamed goes last, below its label.
pub fn band_of(party: Party, round: Int, slips: [Slip], has_point: Bool) -> Band {
  slip = slips.first_where(slip => slip.round == round)
  pass = party.pass_in(round)

  // A long party is drawn tighter, so that more of it is on the screen at once.
  padding = if party.rounds.size > 8 { 4.0 } else { 10.0 }
  var arrows = List<Arrow>(), bottom = padding
  for whisper in party.rounds[round].whispers.sorted_by(whisper => left_end(whisper)) {
    if whisper == slip?.whisper { continue }
    var y = padding + row_height / 2.0
    while arrows.any(arrow => arrow.y == y and overlap(arrow.whisper, whisper)) { y += row_height }
    arrows.push(Arrow { whisper, y, is_pass: whisper == pass, misreading: none })
    bottom = max(bottom, y + row_height / 2.0)
  }

  if slip is some(blamed) {
    y = bottom + label_height + row_height / 2.0
    arrows.push(Arrow {
      whisper: blamed.whisper,
      y,
      is_pass: blamed.whisper == pass,
      misreading: blamed.misreading,
    })

    bottom = y + row_height / 2.0
  }

  foot = bottom + padding
  Band { arrows, foot, height: if has_point { foot + point_height } else { foot } }
}

fn left_end(whisper: Whisper) -> Guest { min(whisper.speaker, whisper.listener) }

fn right_end(whisper: Whisper) -> Guest { max(whisper.speaker, whisper.listener) }

fn overlap(one: Whisper, other: Whisper) -> Bool {
  left_end(one) < right_end(other) and left_end(other) < right_end(one)
}

// A path that runs down the keeper's column, and crosses over at her whisper. For one that's
// out of order, it crosses at the top of the band or at the foot.
pub fn outline_of(leg: Leg, band: Band, party: Party) -> Text {
  var outline = "M{x_text(leg.enters_with, party)} 0"
  if leg.starts_with != leg.enters_with { outline.add("V3H{x_text(leg.starts_with, party)}") }
  if leg.passed_to != leg.starts_with {
    arrow = band.arrows.first_where(arrow => arrow.whisper.involves(leg.starts_with))
      else panic("the secret moved without a whisper")
    outline.add("V{arrow.y}H{x_text(leg.passed_to, party)}")
  }

  if leg.leaves_with != leg.passed_to {
    outline.add("V{band.foot - 3.0}H{x_text(leg.leaves_with, party)}")
  }

  outline + "V{band.height}"
}

fn x_text(guest: Guest, party: Party) -> Text { column_x(guest, party).to_fixed(1) }
