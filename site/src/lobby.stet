// Going from one party to another, or to the example and back.
import ./clock
import ./game { Game }
import ./occasions { Occasion }
import ./receipts
import ./scorebook
import ./scrolling
import ./session

// The game that's waiting while the player looks at the example.
var set_aside: Game? = none

live is_example = session.game.phase is :example

// The example isn't one of the invitations.
pub live invitation = if @is_example { none } else { some(session.game.occasion) }

fn begin(take next: Game) {
  session.change_game(next)
  clock.rewind()
  receipts.clear()
}

pub fn go_to(occasion: Occasion) {
  session.forget_link()
  begin(session.new_game(occasion))
}

// A party that's waiting to start, and would be scored, is what its own invitation is for.
pub fn accept_invitation(occasion: Occasion) {
  in_hand = if @is_example { @set_aside } else { some(session.game) }
  is_kept = in_hand is some(game)
    and game.phase is :waiting
    and game.occasion == occasion
    and not scorebook.scores.has_answered(occasion, game.seed)
  if not is_kept { go_to(occasion) } else if @is_example { leave_example() }
  scrolling.show_stage()
}

pub fn show_example() {
  @set_aside = session.game
  session.change_game(Game.example())
  clock.play_to_end(0.0)
}

pub fn leave_example() {
  if @set_aside.take() is some(waiting) {
    begin(waiting)
  } else {
    go_to(scorebook.scores.next_to_win())
  }
}

task show_new_room {
  restart on session.game.occasion, session.game.seed

  await next_draw()
  scrolling.show_opening()
}
