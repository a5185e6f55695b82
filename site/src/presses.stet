// What a press means, whether it's of a guest's initial, a mouse or a finger. While the music plays
// or is paused it's a point, and at the question it's the answer.
import ./clock
import ./floor { Place }
import ./layout
import ./now
import ./party { Guest }
import ./points { Way }
import ./receipts
import ./scene { Figure, figure_near }
import ./session

// A guest as she was when she was pressed. She may have walked on before the press is lifted.
data Aim { figure: Figure, time: F64 }

fn aim_at(figure: Figure) -> Aim { Aim { figure, time: clock.time } }

fn point(aim: Aim, way: Way) {
  if session.point(aim.time, aim.figure.guest, way) { receipts.give(way, aim.figure.at) }
}

pub fn press_initial(guest: Guest) {
  match session.game.phase {
    :dancing => point(aim_at(now.figures[guest]), :by_name)
    :guessing => session.answer(guest)
    :example | :waiting | :over(_) => {}
  }
}

// The rest follows a mouse or a finger, in the order of its events. A press comes down on a guest,
// then on the room and then on the window, as it bubbles. Then it's lifted, and last it may click.
data Press {
  // This is only kept from the guest's handler until the room's.
  guest_under: Figure? = none,
  // It isn't a point until it's lifted, since a finger may be scrolling.
  aim: Aim? = none,
  began_too_soon_to_answer: Bool = false,
}

var press = Press {}

pub fn come_down_on_guest(figure: Figure) { @press.guest_under = figure }

pub fn come_down_in_room(event: PointerEvent) {
  figure = @press.guest_under.take() else figure_near(now.figures, place_pressed(event))
  @press.aim = if session.game.takes_points() and event.button == 0 {
    figure.map(aim_at)
  } else {
    none
  }
}

fn place_pressed(event: PointerEvent) -> Place {
  scale = layout.floor.width / event.width
  Place { x: event.x * scale, y: event.y * scale }
}

// A press anywhere can end on an answer, since a button may appear under it. One outside the room
// leaves the aim alone, which may be another finger's.
task come_down_in_window {
  loop {
    await Window.wait_for(["pointerdown"])
    @press.began_too_soon_to_answer = session.game.phase is not :guessing
  }
}

pub fn lift_in_room() {
  if @press.aim.take() is some(aim) { point(aim, :by_place) }
}

// A finger that begins to scroll leaves the room too.
pub fn leave_room() { @press.aim = none }

// This is for a guest in the room, or her button. A button that's worked by a key gets a click with
// no count, and no press.
pub fn click_guest(guest: Guest, click: PointerEvent) {
  if click.click_count == 0 or not @press.began_too_soon_to_answer { session.answer(guest) }
}
