// The game that's in hand, and each move that can be made in it.
import router
import ./band
import ./game { Game }
import ./links
import ./occasions { Occasion }
import ./party { Guest }
import ./points { Way }
import ./scorebook

pub var game = first_game()

pub live round_count = @game.party.rounds.size

pub fn new_game(occasion: Occasion) -> Game { Game(occasion, u32(Random.below(1_000_000_000))) }

fn first_game() -> Game {
  linked = links.linked_game(router.query("party") else "", router.query("seed") else "")
  if linked is some(game) { return game }
  if scorebook.scores.by_occasion.is_empty() {
    Game.example()
  } else {
    new_game(scorebook.scores.next_to_win())
  }
}

// Once a linked party is over, a reload shouldn't bring it back.
pub fn forget_link() {
  if router.query("seed") is not none { router.replace("?") }
}

pub fn change_game(take next: Game) { @game = next }

pub fn start_music() { @game.start_music() }

pub fn stop_music() { @game.stop_music() }

// Returns whether the point was taken.
pub fn point(time: F64, guest: Guest, way: Way) -> Bool { @game.point(time, guest, way: way) }

pub fn answer(guest: Guest) {
  if not @game.answer(guest) { return }
  forget_link()
  scorebook.record(@game)
  band.play_verdict(@game.is_won())
}
