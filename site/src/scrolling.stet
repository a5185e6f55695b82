// Brings the room into sight. Each scroll is the least that will do, so the last one wins.

pub fn show_room() { Window.scroll_into_view("room") }

// The room and a new game's button should both be in sight. If they can't be, the room comes first.
pub fn show_opening() {
  Window.scroll_into_view("begin")
  show_room()
}

// This is for coming back from the invitations, which may be far down the page.
pub fn show_stage() {
  Window.scroll_into_view("stage")
  show_opening()
}
