import ./host
import ./misreader { every_way_to_misread, followed_if_misread, keeper_if_misread }
import ./occasions { Occasion }
import ./scripts { FewGuests, guest, improvised, letter, pointed, scripted, whisper }

// Rounds are counted from 1 here, as they are on the page.
fn blamed(script: Str, answer: Str, points: Str = "") -> Text {
  slips = explain(scripted(5, script), guest(answer), points: pointed(points))
    else return "nothing explains it"
  slips
    .map(slip => {
      letters = letter(slip.whisper.speaker) + letter(slip.whisper.listener)
      "{letters} {slip.misreading.name} in {slip.round + 1}"
    })
    .join(", ")
}

expect blamed("AB, BC", "C") == ""
expect blamed("AB, BC", "B") == "BC missed in 2"
expect blamed("AB, AD, BC", "D") == "AB missed in 1"
expect blamed("AB, CB, CD", "D") == "CB backwards in 2"
expect blamed("BC, AB", "C") == "BC late in 1"
expect blamed("BA, CB", "C") == "BA backwards in 1, CB backwards in 2"
expect blamed("AB CD, BA DC", "C") == "nothing explains it"
expect blamed("BC, BA", "C") == "BC late in 1, BA backwards in 2"
expect blamed("AC BD, AB", "D") == "AB early in 2"

test "of two slips that would do, the later one is blamed" {
  expect blamed("BA, CD, BA", "B") == "BA backwards in 3"
}

test "a muddled order is only blamed if nothing simpler would do" {
  expect blamed("AB, BC", "B") == "BC missed in 2"
  expect blamed("BC, AB, CB", "C") == "CB backwards in 3"
}

test "a whisper is only taken early if no other explanation is as short" {
  expect keeper_if_misread(scripted(5, "BC, AB"), [
    Slip { round: 1, whisper: whisper("AB"), misreading: :early },
  ]) == guest("C")
  expect blamed("BC, AB", "C") == "BC late in 1"
}

fn every_slip(party: Party) -> List<Slip> {
  var slips = List<Slip>()
  for round, held in party.rounds {
    for whisper in held.whispers {
      for misreading in Misreading.all { slips.push(Slip { round, whisper, misreading }) }
    }
  }

  slips
}

test "one whisper is blamed just when rewriting one whisper gives the answer" (
  rounds: List<List<(FewGuests, FewGuests)>>,
) {
  party = improvised(rounds)
  for answer in party.guests() {
    if answer == party.last_keeper() { continue }
    culprits = every_slip(party).filter(slip => keeper_if_misread(party, [slip]) == answer)
    match explain(party, answer) else [] {
      [slip] => expect culprits.has(slip)
      else => expect culprits == []
    }
  }
}

// Tries every mix of slips, and compares those that fit the points with what's blamed.
fn expect_fewest_slips(party: Party, points: Points = Points()) {
  var ways = every_way_to_misread(party)
  var misfit: Int? = none
  for round in 0..party.rounds.size {
    guest = points.get(round) else continue
    ways.retain(slips => followed_if_misread(party, slips)[round] == guest)
    if ways.is_empty() and misfit is none { misfit = round }
  }

  expect first_misfit(party, points) == misfit
  endings = ways.map(slips => (keeper_if_misread(party, slips), slips))
  for answer in party.guests() {
    culprits = endings.filter(ending => ending.0 == answer).map(ending => ending.1)
    found = explain(party, answer, points: points)
    expect found?.size == culprits.map(slips => slips.size).min()
    if found is some(slips) { expect culprits.has(slips) }
    expect found.map(slips => rank(slips)) == culprits.map(slips => rank(slips)).min()
  }
}

// The order in which explanations are preferred, with the least first.
fn rank(slips: [Slip]) -> (Int, Int, Int, Int) {
  early = slips.count(slip => slip.misreading is :early)
  late = slips.count(slip => slip.misreading is :late)
  (slips.size, early, late, -(slips.map(slip => slip.round).min() else 0))
}

test "the slips that are blamed are the fewest that give the answer, of all that could be made" (
  rounds: List<List<(FewGuests, FewGuests)>>,
) {
  expect_fewest_slips(improvised(rounds[..min(rounds.size, 4)]))
}

test "the fewest slips are blamed at real parties too" {
  expect_fewest_slips(host.arrange(each(:tea, :morning), u32(each(0..8))))
}

// This was the Garden Party of seed 11649784.
test "taking one whisper a round too soon is one slip" {
  party = scripted(6, "AC BF, AB DE, CA BE, EC AB, CA EB, BC DE")
  expect party.last_keeper() == guest("C")
  expect explain(party, guest("F"))
    == [Slip { round: 1, whisper: whisper("AB"), misreading: :early }]
}

// This doesn't go by the page's list of misreadings, so it notices one that's left off it.
test "moving any one whisper past the round on either side of it is never more than one slip" (
  rounds: List<List<(FewGuests, FewGuests)>>,
  occasion: Occasion,
  seed: u32,
) {
  for party in [improvised(rounds), host.arrange(occasion, seed)] {
    var answers = Set<Guest>()
    for round, held in party.rounds {
      for moved in held.whispers {
        for place in [round - 1, round + 2] {
          if not (0 <= place <= party.rounds.size) { continue }
          var retold = party.rounds.map(other => other.whispers)
          retold[round].retain(other => other != moved)
          retold.insert(place, [moved])
          var keeper = party.first_keeper
          for heard in retold.flat_map(whispers => whispers) { keeper = heard.pass_on(keeper) }
          answers.add(keeper)
        }
      }
    }

    for answer in answers { expect explain(party, answer)?.size is some(0..=1) }
  }
}

test "a point decides between two slips that lead to the same answer" {
  expect blamed("CA, DA, DC", "C") == "DA backwards in 2"
  expect blamed("CA, DA, DC", "C", points: "-C") == "CA backwards in 1"
}

test "at a point, that round's late whisper isn't placed yet, but the round before's is" {
  expect blamed("BC, AB, DE", "C", points: "AC") == "BC late in 1"
  expect blamed("AB, CD, ED", "B", points: "AB") == "AB late in 1"
}

test "at a point, the next round's early whisper hasn't happened" {
  expect blamed("AC BD, AB, DE", "E", points: "C") == "AB early in 2"
  expect blamed("AC BD, AB, DE", "E", points: "D") == "nothing explains it"
  expect first_misfit(scripted(5, "AC BD, AB, DE"), pointed("D")) == 0
}

test "a point that could be fitted alone is a misfit if those before it rule that out" {
  party = scripted(5, "AB, CD, BC, DE")
  expect first_misfit(party, pointed("--C")) is none
  expect first_misfit(party, pointed("AAC")) == 2
}

test "of all the slips that could be made, the fewest that fit the points are blamed" (
  rounds: List<List<(FewGuests, FewGuests)>>,
  choices: List<FewGuests?>,
) {
  var points = Points()
  for round, choice in choices {
    if choice is some(guest) { points[round] = guest }
  }

  expect_fewest_slips(improvised(rounds[..min(rounds.size, 4)]), points: points)
}

test "the same holds for every way of pointing at a tangled party" {
  set_time_limit(120s)
  marks = ["-", "A", "B", "C", "D"]
  points = pointed(each(marks) + each(marks) + each(marks))
  expect_fewest_slips(scripted(4, "AB CD, BC DA, CA, AD"), points: points)
}

// The real parties are too large to try every mix of slips, so this starts from one player's.
test "a player who points at whom she's following is never blamed for more slips than she made" (
  occasion: Occasion,
  seed: u32,
  habits: List<(Misreading?, u8, Bool)>,
) {
  party = host.arrange(occasion, seed)
  last = party.rounds.size - 1
  var made = List<Slip>(), points = Points()
  for round, (habit, which, _) in habits[..min(habits.size, last + 1)] {
    misreading = habit else continue
    if (round == 0 and misreading == :early) or (round == last and misreading == :late) { continue }
    whispers = party.rounds[round].whispers
    made.push(Slip { round, whisper: whispers[Int(which) % whispers.size], misreading })
  }

  for round, guest in followed_if_misread(party, made) {
    if habits.get(round)?.2 else true { points[round] = guest }
  }

  answer = keeper_if_misread(party, made)
  found = explain(party, answer, points: points) else panic("her own slips would explain it")
  expect found.size <= made.size and keeper_if_misread(party, found) == answer
  followed = followed_if_misread(party, found)
  expect points.all((round, guest) => followed[round] == guest)
}
