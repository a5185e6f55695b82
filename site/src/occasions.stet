// The parties that a player can go to, from the easiest to the hardest.
import ./party { GuestCount }

pub type Twist =
  | plain
  // Everyone looks the same until the music stops.
  | masked
  // The player isn't told who had the secret first until the music stops.
  | hindsight

// `at_once` is the most whispers in a round, and `minglers` is how many guests change places after
// each one. The tempo is in beats a minute.
pub table Occasion | title: Str | guest_count: GuestCount | round_count: Int | at_once: Int
    | minglers: Int | tempo: F64 | twist: Twist {
  tea        | "Afternoon Tea"     | 4  | 8  | 1 | 0 | 138.0 | :plain
  garden     | "Garden Party"      | 6  | 6  | 2 | 1 | 150.0 | :plain
  supper     | "Supper Dance"      | 8  | 8  | 3 | 2 | 174.0 | :plain
  embassy    | "Embassy Ball"      | 10 | 10 | 4 | 4 | 204.0 | :plain
  masquerade | "Masquerade"        | 7  | 8  | 2 | 4 | 174.0 | :masked
  midnight   | "Midnight Masque"   | 10 | 12 | 4 | 8 | 228.0 | :masked
  morning    | "The Morning After" | 5  | 8  | 1 | 0 | 138.0 | :hindsight
}

pub table blurb(occasion: Occasion) -> Str {
  :tea        => "One whisper at a time"
  :garden     => "Two whispers at once"
  :supper     => "Three at once, and quicker"
  :embassy    => "A crowded floor"
  :masquerade => "Everyone looks the same"
  :midnight   => "All masked, and all moving"
  :morning    => "A test of memory"
}

pub fn Occasion.next(self) -> Occasion? { Occasion.all.get(Int(self) + 1) }
