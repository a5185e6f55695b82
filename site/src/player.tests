// What a player does, for the page tests. These know nothing but what the page shows.
import test_tabs { BrowserTab, becomes_true, css, open_blank_tab, wait }
import ./devices { Device }
import ./moments { round_length, time_until_heard }
import ./screen { has_stopped, heading }
import ./speakers { Speakers }
import ./waltz { Note }

pub data FakeSpeakers { is_on: Bool = false, heard: List<Note> = [] }

pub FakeSpeakers is Speakers {
  fn switch_on(edit self) { @is_on = true }

  fn pluck(edit self, note: Note, _delay_seconds: F64) {
    if @is_on { @heard.push(note) }
  }
}

// A window is otherwise 1280 by 800. Tabs share their scores unless they name different browsers.
pub fn open_page(
  address: Str,
  device: Device = :mouse,
  window: (Int, Int)? = none,
  browser: Str = "tab",
) -> BrowserTab {
  tab = open_blank_tab(browser: browser)
  if device == :finger { tab.add_touch_screen() }
  if window is some((width, height)) { tab.resize(width, height) }
  tab.visit(address)
  tab.set_frame_rate(5)
  tab
}

pub fn open_game() -> BrowserTab {
  tab = open_page("/")
  tab.click("Join the party")
  wait(1s)
  tab
}

pub fn wait_for_silence(tab: BrowserTab) { expect becomes_true(60s, () => has_stopped(tab)) }

// Watches a party with one whisper at a time until the music stops, and lists its speakers and
// listeners.
pub fn watch(tab: BrowserTab) -> List<(Text, Text)> {
  var whispers = List<(Text, Text)>(), was_whispering = false
  while not has_stopped(tab) {
    speaker = tab.texts(css(".speaking .name")).join("")
    if not speaker.is_empty() and not was_whispering {
      whispers.push((speaker, tab.texts(css(".listening .name")).join("")))
    }

    was_whispering = not speaker.is_empty()
    wait(400ms)
  }

  whispers
}

pub fn follow(first_keeper: Str, whispers: [(Text, Text)]) -> Text {
  var keeper: Text = first_keeper
  for (speaker, listener) in whispers {
    if speaker == keeper { keeper = listener }
  }

  keeper
}

// Plays a party with one whisper at a time up to the question, and returns the right answer.
pub fn play_attentively(tab: BrowserTab) -> Text {
  first_keeper = heading(tab).replace(" has the secret.", "")
  tab.click("Start the music")
  follow(first_keeper, watch(tab))
}

pub fn name_guest(tab: BrowserTab, name: Str) { tab.click(css(".suspects button", text: name)) }

// Waits for the question, and answers it.
pub fn finish(tab: BrowserTab, answer: Str) {
  wait_for_silence(tab)
  name_guest(tab, answer)
}

pub fn accept_invitation(tab: BrowserTab, title: Str) { tab.click(css("nav strong", text: title)) }

// The Garden Party that the tests have worked out by hand. Ada starts with the secret, and the
// starred whispers carry it.
//
//   1  Ada > Esme *     Dev > Basil
//   2  Ada > Dev        Felix > Cleo
//   3  Esme > Ada *     Dev > Felix
//   4  Ada > Dev *      Felix > Cleo
//   5  Esme > Felix     Dev > Cleo *
//   6  Dev > Esme       Ada > Cleo
const known_seed = 17284040

pub fn open_known_party() -> BrowserTab { open_page("/?party=garden&seed={known_seed}") }

pub fn answer_known_party(name: Str) -> BrowserTab { answer_garden_party(known_seed, name) }

pub fn answer_garden_party(seed: Int, name: Str) -> BrowserTab {
  answer_party("/?party=garden&seed={seed}", name)
}

pub fn answer_party(address: Str, name: Str) -> BrowserTab {
  tab = open_page(address)
  tab.click("Start the music")
  finish(tab, name)
  tab
}

// The rounds that are shown until the replay stops.
pub fn rounds_replayed(tab: BrowserTab) -> Text {
  var shown = List<Text>()
  while tab.is_visible("Pause") {
    round = tab.texts(css("[aria-current=step] .number")).join("")
    if shown.last() != round { shown.push(round) }
    wait(1s)
  }

  shown.join(" ")
}

// Chooses a round in the timeline, and waits for its replay to stop.
pub fn replay_round(tab: BrowserTab, round: Int) {
  tab.click(css(".band:nth-of-type({round})"))
  wait(5s)
}

// The Garden Party at which the tests point. Esme starts with the secret.
//
//   1  Esme > Dev *     Felix > Ada
//   2  Dev > Felix *    Cleo > Esme
//   3  Cleo > Felix     Basil > Dev
//   4  Felix > Basil *  Esme > Cleo
//   5  Basil > Esme *   Felix > Dev
//   6  Felix > Ada      Dev > Basil
pub const pointing_party = "/?party=garden&seed=3"

pub fn start_pointing_party(device: Device = :mouse) -> BrowserTab {
  tab = open_page(pointing_party, device: device)
  tab.click("Start the music")
  tab
}

// What the page says there of the answer Basil, if no points stand.
pub const without_points =
  "One slip would explain it. Perhaps you missed Basil’s whisper to Esme in round 5."

// Plays it to the verdict. With "AD,,F", it presses A and D in round 1, and F in round 3, each in
// the second half of the whispers.
pub fn point_and_answer(initials: Str, name: Str) -> BrowserTab {
  tab = start_pointing_party()
  for index, pressed in initials.split(',').list() {
    wait(if index == 0 { time_until_heard(:garden, round: 1) } else { round_length(:garden) })
    expect tab.count(css(".speaking")) == 2
    for initial in pressed.lower_ascii().chars { tab.press("{initial}") }
  }

  finish(tab, name)
  tab
}

// The Masquerade at which the tests point. Esme starts with the secret, and Cleo ends with it.
pub const masquerade = "/?party=masquerade&seed=0"
