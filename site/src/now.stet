// How the party stands at the clock's time, for the views to draw.
import ./clock
import ./layout
import ./session
import ./slips { beliefs }
import ./timing { rounds_heard }

live staging = session.game.staging(layout.floor)
pub live figures = @staging.figures_at(clock.time)

live heard = rounds_heard(clock.time, session.round_count)
live believed = beliefs(session.game.party, session.game.slips())
pub live keeper = session.game.party.keeper_after(@heard)

// Once a slip has led the player astray, this is whom she'd have been following.
pub live false_keeper = if @believed[@heard].keeper == @keeper {
  none
} else {
  some(@believed[@heard].keeper)
}

pub live reminder = session.game.reminder(not clock.is_running)
