import random
import test_tabs { BrowserTab, css }
import ./cast { name_of }
import ./host
import ./player {
  FakeSpeakers, finish, name_guest, open_game, open_page, play_attentively, wait_for_silence,
}
import ./screen { heading }
import ./speakers { Speakers }

// Plays the party that a link opens, and names its keeper or someone else.
fn play(tab: BrowserTab, occasion: Occasion, seed: u32, is_right: Bool) {
  tab.click("Start the music")
  win_or_lose(tab, occasion, seed, is_right)
}

fn win_or_lose(tab: BrowserTab, occasion: Occasion, seed: u32, is_right: Bool) {
  keeper = host.arrange(occasion, seed).last_keeper()
  finish(tab, name_of(if is_right { keeper } else if keeper == 0 { 1 } else { 0 }))
  expect heading(tab).starts_with(if is_right { "Yes, " } else { "Not " })
  expect tab.is_visible("Every whisper")
}

fn shown_scores(tab: BrowserTab) -> List<Text> { tab.texts(css(".score")) }

fn says_unscored(tab: BrowserTab) -> Bool { tab.has_text(css(".prompt"), "isn’t scored") }

test "a party that's opened again gets its verdict, but says that it isn't scored"
    with test_tabs, Speakers = FakeSpeakers {} {
  set_time_limit(120s)
  tab = open_page("/?party=supper&seed=5")
  expect not says_unscored(tab)
  play(tab, :supper, 5, false)
  expect shown_scores(tab) == ["0 of 1 right"] and not says_unscored(tab)

  tab.visit("/?party=supper&seed=5")
  was_warned = says_unscored(tab)
  play(tab, :supper, 5, true)
  expect shown_scores(tab) == ["0 of 1 right"]
  expect was_warned and says_unscored(tab)

  tab.visit("/?party=supper&seed=6")
  expect not says_unscored(tab)
  play(tab, :supper, 6, true)
  expect shown_scores(tab) == ["1 of 2 right"] and not says_unscored(tab)

  tab.visit("/?party=garden&seed=5")
  expect not says_unscored(tab)
  play(tab, :garden, 5, true)
  expect shown_scores(tab) == ["1 of 1 right", "1 of 2 right"]
}

test "of two tabs at one party, only the first to answer is scored"
    with test_tabs, Speakers = FakeSpeakers {} {
  (first, second) = (open_page("/?party=tea&seed=5"), open_page("/?party=tea&seed=5"))
  first.click("Start the music")
  second.click("Start the music")
  win_or_lose(first, :tea, 5, false)
  win_or_lose(second, :tea, 5, true)
  expect shown_scores(first) == ["0 of 1 right"] and shown_scores(second) == ["0 of 1 right"]
  expect says_unscored(second) and not says_unscored(first)
}

test "a party that was left without an answer is scored when it's opened again and answered"
    with test_tabs, Speakers = FakeSpeakers {} {
  tab = open_page("/?party=tea&seed=5")
  tab.click("Start the music")
  wait_for_silence(tab)
  tab.reload()
  expect not says_unscored(tab)
  play(tab, :tea, 5, true)
  expect shown_scores(tab) == ["1 of 1 right"] and not says_unscored(tab)
}

// In each turn, one tab may answer its party, and then opens another. There are only four, so that
// they often come round again.
test "however parties are opened, left and answered in two tabs, the scores are the first answers"
    with test_tabs, Speakers = FakeSpeakers {} {
  set_time_limit(120s)
  var rng = random.new(each(0..4))
  tabs = [open_page("/?party=tea&seed=1"), open_page("/?party=tea&seed=1")]
  var opened = [(Occasion.tea, u32(1)), (Occasion.tea, u32(1))]
  var first_answers = Map<(Occasion, u32), Bool>()
  for _ in 0..10 {
    place = rng.below(2)
    (tab, party) = (tabs[place], opened[place])
    is_repeat = first_answers.has(party)
    expect says_unscored(tab) == is_repeat
    if rng.chance(0.7) {
      is_right = rng.chance(0.5)
      play(tab, party.0, party.1, is_right)
      if not is_repeat { first_answers[party] = is_right }
      expect shown_scores(tab) == scores_for(first_answers)
      expect says_unscored(tab) == is_repeat
    }

    (occasion, seed) = (Occasion.all[rng.below(2)], u32(rng.below(2) + 1))
    tab.visit("/?party={occasion.name}&seed={seed}")
    opened[place] = (occasion, seed)
    expect tabs.all(either => shown_scores(either) == scores_for(first_answers))
  }
}

fn scores_for(answers: Map<(Occasion, u32), Bool>) -> List<Text> {
  Occasion.all.filter_map(occasion => {
    played = answers.count((party, _) => party.0 == occasion)
    won = answers.count((party, is_right) => party.0 == occasion and is_right)
    if played == 0 { none } else { some("{won} of {played} right") }
  })
}

test "a tab that hasn't heard of another's answer doesn't score the party again"
    with test_tabs, Speakers = FakeSpeakers {} {
  tab = open_page("/?party=tea&seed=5")
  saved = `{"by_occasion": {"tea": {"played": 1, "won": 0, "seeds": [5]}}}`
  tab.store(:local, "scores", saved, is_heard: false)
  play(tab, :tea, 5, true)
  expect shown_scores(tab) == ["0 of 1 right"] and says_unscored(tab)
}

test "scores that were saved before parties were remembered are kept"
    with test_tabs, Speakers = FakeSpeakers {} {
  tab = open_page("/?party=tea&seed=5")
  saved = `{"by_occasion":{"tea":{"played":3,"won":2},"midnight":{"played":4,"won":0}}}`
  tab.store(:local, "scores", saved)
  tab.reload()
  play(tab, :tea, 5, true)
  expect shown_scores(tab) == ["3 of 4 right", "0 of 4 right"]
}

test "a player who has won every party comes back to The Morning After"
    with test_tabs, Speakers = FakeSpeakers {} {
  var scores = Scores {}
  for occasion in Occasion.all { expect scores.record(occasion, 1, true) }
  tab = open_page("/")
  tab.store(:local, "scores", json.encode(scores))
  tab.reload()
  expect tab.texts(css("nav [aria-current=true] strong")) == ["The Morning After"]
  expect heading(tab) == "Somebody has the secret." and tab.is_visible("Start the music")
}

test "the first of thousands of parties is still remembered, and so is the last"
    with test_tabs, Speakers = FakeSpeakers {} {
  var scores = Scores {}
  for seed in 0..3000 { expect scores.record(:tea, u32(seed), false) }
  seed: u32 = each(0, 2999)
  tab = open_page("/?party=tea&seed=3000")
  tab.store(:local, "scores", json.encode(scores))
  play(tab, :tea, 3000, true)
  tab.visit("/?party=tea&seed={seed}")
  play(tab, :tea, seed, true)
  expect shown_scores(tab) == ["1 of 3001 right"] and says_unscored(tab)
}

test "the party after a repeat is scored" with test_tabs, Speakers = FakeSpeakers {} {
  tab = open_page("/?party=tea&seed=5")
  play(tab, :tea, 5, false)
  tab.visit("/?party=tea&seed=5")
  play(tab, :tea, 5, false)
  tab.click("Play again")
  expect not says_unscored(tab)
  name_guest(tab, play_attentively(tab))
  expect shown_scores(tab) == ["1 of 2 right"] and not says_unscored(tab)
}

test "each answer is scored once, and a return visit starts at the first party that isn't won"
    with test_tabs, Speakers = FakeSpeakers {} {
  tab = open_game()
  expect tab.texts(css(".score")) == []
  wrong = if play_attentively(tab) == "Ada" { "Basil" } else { "Ada" }
  name_guest(tab, wrong)
  tab.click(css(".name", text: "Cleo"))
  expect tab.texts(css(".score")) == ["0 of 1 right"] and tab.count(css(".won")) == 0
  tab.click("Play again")
  name_guest(tab, play_attentively(tab))
  tab.reload()
  expect tab.texts(css(".score")) == ["1 of 2 right"] and tab.count(css(".won")) == 1
  expect tab.texts(css("nav [aria-current=true] strong")) == ["Garden Party"]
}

test "scores that can't be read don't stop the game" with test_tabs, Speakers = FakeSpeakers {} {
  tab = open_game()
  tab.store(:local, "scores", `{"by_occasion": {"tea": {"played": 1, "won": 5}}}`)
  tab.reload()
  tab.click("Join the party")
  name_guest(tab, play_attentively(tab))
  expect tab.texts(css(".score")) == ["1 of 1 right"]
}
