// Which way round the floor is drawn, to suit the window.
import ./clock
import ./floor { Floor }
import ./scrolling
import ./session

// The floor that suits the window now, and the one that did when the music started.
var fitting_floor = floor_that_fits()
var starting_floor = @fitting_floor

// A change of floor moves everyone at once.
pub live floor = if session.game.is_followed_by_place() { @starting_floor } else { @fitting_floor }

pub fn note_starting_floor() { @starting_floor = @fitting_floor }

fn floor_that_fits() -> Floor {
  if Window.matches_media("(max-width: 640px) and (orientation: portrait)") { :tall } else { :wide }
}

// Nobody can watch while her phone is turning, so that pauses the party too.
task follow_window_size {
  loop {
    await Window.wait_for(["resize"])
    if floor_that_fits() == @fitting_floor { continue }
    @fitting_floor = floor_that_fits()
    if session.game.phase is :dancing {
      clock.pause()
      scrolling.show_room()
    }
  }
}
