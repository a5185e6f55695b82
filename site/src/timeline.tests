import test_tabs { BrowserTab, css }
import ./player {
  FakeSpeakers, answer_garden_party, answer_known_party, answer_party, open_page, point_and_answer,
}
import ./screen { detail, heading, place_of }
import ./speakers { Speakers }

with test_tabs, Speakers = FakeSpeakers {}

fn number(tab: BrowserTab, selector: Str, attribute: Str) -> F64 {
  tab.attribute(css(selector), attribute)?.to_float() else panic("{selector} has no {attribute}")
}

// The initial of the guest whose head is over this point.
fn column_at(tab: BrowserTab, x: F64) -> Text {
  for index, name in tab.texts(css(".heads text")) {
    if (place_of(tab, ".heads > g:nth-of-type({index + 1})").0 - x).abs() < 7.0 { return name[..1] }
  }

  "?"
}

// The number that follows `prefix` in an attribute.
fn first_number(tab: BrowserTab, selector: Str, attribute: Str, prefix: Str) -> F64 {
  rest = (tab.attribute(css(selector), attribute) else "").cut_text(prefix).1 else ""
  rest[..rest.skip(0, ascii_set("0123456789."))].to_float() else panic("{selector} has no {prefix}")
}

fn band(round: Int) -> Text { ".band:nth-of-type({round})" }

// The guests at an arrow's dot and at its head.
fn ends_of(tab: BrowserTab, arrow: Str) -> Text {
  head = column_at(tab, first_number(tab, "{arrow} path", "d", "M"))
  expect column_at(tab, number(tab, "{arrow} line", "x2")) == head
  column_at(tab, number(tab, "{arrow} circle", "cx")) + head
}

// The arrows in a round, with a star on the one that's drawn as a pass.
fn arrows_in(tab: BrowserTab, round: Int) -> Text {
  List
    .filled_by(tab.count(css("{band(round)} .arrow")), index => {
      arrow = "{band(round)} .arrow:nth-of-type({index + 1})"
      ends_of(tab, arrow) + "*".repeat(tab.count(css("{arrow}.pass")))
    })
    .sorted()
    .join(" ")
}

// The columns that a trail visits in each round, or a dash where it isn't drawn.
fn drawn_trail(tab: BrowserTab, kind: Str) -> Text {
  List
    .filled_by(6, index => {
      path = css("{band(index + 1)} .trail.{kind}")
      if tab.count(path) == 0 { return "-" }
      stops =
        (tab.attribute(path, "d") else "").replace("V", " ").replace("M", "H").split('H').list()
      stops.filter_map(stop => stop.cut(' ').0.to_float()).map(x => column_at(tab, x)).join("")
    })
    .join(" ")
}

test "the timeline draws every whisper, and the true chain through them" {
  tab = answer_known_party("Cleo")
  expect heading(tab) == "Yes, Cleo has it!"
  expect detail(tab) == "And since you ask: The punch is mostly soup."
  expect tab.texts(css(".timeline dd")) == ["Ada → Esme → Ada → Dev → Cleo"]
  expect List.filled_by(6, index => arrows_in(tab, index + 1))
    == ["AE* DB", "AD FC", "DF EA*", "AD* FC", "DC* EF", "AC DE"]
  expect drawn_trail(tab, "true") == "AE E EA AD DC C"
  for round in [1, 3, 4, 5] {
    crossing = first_number(tab, "{band(round)} .trail", "d", "V")
    expect crossing == first_number(tab, "{band(round)} .pass", "transform", "translate(0 ")
  }

  expect drawn_trail(tab, "supposed") == "- - - - - -"
  expect tab.count(css(".blamed")) == 0 and tab.count(css(".ends .supposed")) == 0
}

test "a missed pass is blamed, and its trail ends at the answer" {
  tab = answer_known_party("Esme")
  expect heading(tab) == "Not Esme. Cleo has it."
  expect detail(tab)
    == "One slip would explain it. Perhaps you missed Dev’s whisper to Cleo in round 5."
  expect tab.texts(css(".timeline dd"))[1] == "Ada → Esme → Ada → Dev → Esme"
  expect drawn_trail(tab, "supposed") == "- - - - D DE"
  expect tab.texts(css(".label")) == ["missed?"]
  expect ends_of(tab, "{band(5)} .arrow:has(.blamed)") == "DC"
  expect column_at(tab, place_of(tab, ".ends .true").0) == "C"
  expect column_at(tab, place_of(tab, ".ends .supposed").0) == "E"
}

test "the README's party goes as it says" {
  address = "/?party=garden&seed=3"
  expect heading(open_page(address)) == "Esme has the secret."
  tab = answer_party(address, "Basil")
  expect heading(tab) == "Not Basil. Esme has it."
  expect detail(tab)
    == "One slip would explain it. Perhaps you missed Basil’s whisper to Esme in round 5."
  expect tab.texts(css(".timeline dd"))
    == ["Esme → Dev → Felix → Basil → Esme", "Esme → Dev → Felix → Basil"]
}

test "a slip can leave the secret with its first keeper" {
  tab = answer_party("/?party=morning&seed=3", "Dev")
  expect detail(tab)
    == "One slip would explain it. Perhaps you missed Dev’s whisper to Cleo in round 3."
  expect tab.texts(css(".timeline dd")) == ["Dev → Cleo → Esme", "It never leaves Dev"]
}

test "a whisper that was read backwards is blamed" {
  tab = answer_known_party("Ada")
  expect detail(tab)
    == "One slip would explain it. Perhaps you read Ada’s whisper to Cleo in round 6 backwards."
  expect drawn_trail(tab, "supposed") == "- - - - - CA"
  expect tab.texts(css("{band(6)} .label")) == ["backwards?"]
}

// Ada passes it to Cleo, and Cleo to Felix in round 3, a round after his whisper to Dev.
test "a whisper that was placed too late is blamed" {
  tab = answer_garden_party(2, "Dev")
  expect detail(tab)
    == "One slip would explain it. Perhaps you thought that Felix’s whisper to Dev in round 2 came after round 3."
  expect tab.texts(css(".timeline dd"))[1] == "Ada → Cleo → Felix → Dev"
  expect drawn_trail(tab, "supposed") == "- - CFD D D D"
  expect tab.texts(css("{band(2)} .label")) == ["out of order?"]
}

test "a whisper that was taken early is blamed, and its trail crosses in the round before" {
  tab = answer_known_party("Basil")
  expect detail(tab)
    == "One slip would explain it. Perhaps you thought that Ada’s whisper to Dev in round 2 came before round 1."
  expect tab.texts(css(".timeline dd"))[1] == "Ada → Dev → Basil"
  expect drawn_trail(tab, "supposed") == "ADB B B B B B"
  expect tab.texts(css("{band(2)} .label")) == ["out of order?"]
  expect ends_of(tab, "{band(2)} .arrow:has(.blamed)") == "AD"
}

test "if no one whisper would do, the page says so and blames the fewest that would" {
  tab = answer_known_party("Dev")
  expect detail(tab)
    == "No single slip leads to Dev, but 2 would. Perhaps you missed Dev’s whisper to Cleo in round 5, then missed Dev’s whisper to Esme in round 6."
  expect drawn_trail(tab, "supposed") == "- - - - D D"
  expect tab.count(css(".blamed")) == 2
}

// Basil is in no whisper after round 2, and no slips get the secret to him in time.
test "an answer that no slips explain is blamed on nothing" {
  tab = answer_garden_party(9, "Basil")
  expect detail(tab).starts_with("Even a slip in every round wouldn’t lead to Basil.")
  expect tab.count(css(".blamed")) == 0 and tab.count(css(".timeline dd")) == 1
}

// The column of each round's point, with a check or a cross, or a dash where there's none.
fn drawn_points(tab: BrowserTab) -> Text {
  List
    .filled_by(6, index => {
      point = "{band(index + 1)} .point"
      if tab.count(css(point)) == 0 { return "-" }
      column_at(tab, place_of(tab, point).0)
        + "✓".repeat(tab.count(css("{point}.right circle")))
        + "✗".repeat(tab.count(css("{point}.wrong rect")))
    })
    .join(" ")
}

test "a wrong point is marked in its round and column" {
  expect drawn_points(point_and_answer(",D", "Basil")) == "- D✗ - - - -"
}

test "each round's last point is marked and read out as right or wrong, except in the final round" {
  tab = point_and_answer("AD,D,,,,C", "Esme")
  expect drawn_points(tab) == "D✓ D✗ - - - -"
  expect [1, 2, 6].map(round => tab.name_of(css(band(round)))) == [
    "Round 1. Esme whispers to Dev. Felix whispers to Ada. You pointed at Dev, which was right.",
    "Round 2. Dev whispers to Felix. Cleo whispers to Esme. You pointed at Dev, which was wrong. Felix had it.",
    "Round 6. Felix whispers to Ada. Dev whispers to Basil.",
  ]
}
