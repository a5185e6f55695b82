// A link names an occasion and a seed, which are all that it takes to hold the same party again.
import ./game { Game }
import ./occasions { Occasion }

pub fn link_to(game: Game, address: Str) -> Text {
  page = address.cut('#').0.cut('?').0
  "{page}?party={game.occasion.name}&seed={game.seed}"
}

pub fn linked_game(party: Str, seed: Str) -> Game? {
  Game(try Occasion.from_name(party), try u32.of(try seed.to_int()))
}
