// Whom a player said she was following, round by round.
import ./party { Guest }

// The guest who was last pointed at in each round that has a point.
pub type Points = Map<Int, Guest>
