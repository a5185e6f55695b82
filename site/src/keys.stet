// Keyboard shortcuts, and the dialog that lists them.
import widgets/dialog
import widgets/shortcuts { Command, Keys }
import ./band
import ./cast { name_of }
import ./clock
import ./party { Guest }
import ./playback
import ./presses
import ./session

type Shortcut = pause | mute | earlier_round | later_round | name_guest(Guest) | help

var listener = shortcuts.Listener()
var is_help_open = false

const always_there: List<Command<Shortcut>> = [
  Command { id: :pause, label: "Pause, or carry on", keys: "p" },
  Command { id: :mute, label: "Turn the sound off or on", keys: "m" },
  Command { id: :earlier_round, label: "Replay the round before", keys: "left" },
  Command { id: :later_round, label: "Replay the next round", keys: "right" },
  Command { id: :help, label: "Show these keys", keys: "?" },
]

live initials = session.game.party.guests().flat_map(commands_to_name)

// A name is written with a capital, so its initial works with Shift too.
fn commands_to_name(guest: Guest) -> List<Command<Shortcut>> {
  initial = name_of(guest)[..1].lower_ascii()
  [initial, "shift+{initial}"].map(chord => Command {
    id: Shortcut.name_guest(guest),
    label: "Name {name_of(guest)}",
    keys: Keys.of(chord) else panic("a name begins with a letter"),
  })
}

pub fn press(event: KeyEvent) {
  shortcut = @listener.press(event, always_there + @initials) else return

  // Holding an arrow runs through the rounds, but holding any other key mustn't press it again.
  if event.repeat and shortcut is not :earlier_round | :later_round { return }
  match shortcut {
    :pause => playback.pause_or_resume()
    :mute => band.mute_or_unmute()
    :earlier_round => playback.step_replay(-1)
    :later_round => playback.step_replay(1)
    :name_guest(guest) => presses.press_initial(guest)
    :help => open_help()
  }
}

// A click in the room takes the focus from the Pause button, so the room has to stand in for it.
pub fn press_space_in_room(event: KeyEvent) {
  if session.game.phase is not :dancing and clock.cue is none { return }
  event.prevent_default()
  if not event.repeat { playback.pause_or_resume() }
}

pub fn open_help() {
  clock.pause()
  @is_help_open = true
}

pub view Help() {
  if @is_help_open {
    <dialog.Dialog aria-labelledby="keys" on.close={@is_help_open = false}>
      <h2 id="keys">"Keys"</h2>
      <p>
        "While the music plays or is paused, you can press a guest’s initial, or click them, to point at whoever you’re following. The Morning After has no pointing."
      </p>
      <p>"When the music stops, press a guest’s initial to name them."</p>
      <shortcuts.Sheet commands={always_there}/>
      <footer><button on.click={@is_help_open = false}>"Close"</button></footer>
    </dialog.Dialog>
  }
}
