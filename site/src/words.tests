import ./host
import ./occasions { Occasion }
import ./scripts { guest, letter, pointed, scripted }
import ./verdict { judge }

fn explained(party: Party, answer: Guest, points: Str = "", twist: Twist = :plain) -> Text? {
  verdict = judge(party, answer, points: pointed(points))
  explanation(Outcome { answer, points: pointed(points), verdict }, party, twist)
}

test "every slip that's blamed is described, in the order of the rounds" {
  expect explained(scripted(5, "BA, CB, DC"), guest("D"))
    == "No single slip leads to Dev, but 3 would. Perhaps you read Basil’s whisper to Ada in round 1 backwards, then read Cleo’s whisper to Basil in round 2 backwards, then read Dev’s whisper to Cleo in round 3 backwards."
}

test "masks are only suspected of a point that can't be fitted, and not of an answer alone" {
  party = scripted(5, "AB, BC")
  expect explained(party, guest("E"), twist: :masked)
    == "Even a slip in every round wouldn’t lead to Esme. Perhaps you had your eye on the wrong guest."
  expect explained(party, guest("E"), points: "B", twist: :masked)
    == "No slips explain your choosing Esme in round 2. Perhaps you mixed up two masks."
}

test "a winner is told of her first wrong point, and of none if all were right" {
  (party, keeper) = (scripted(5, "AB, BC, CD, DE"), guest("E"))
  expect explained(party, keeper, points: "BAA")
    == "You lost it on the way: in round 2 you pointed at Ada, and Cleo had it."
  expect explained(party, keeper, points: "B-D") is none and explained(party, keeper) is none
}

test "a verdict that names a point says that it was right, just when its guest had the secret" {
  occasion = each(Occasion.tea, :garden, :masquerade)
  party = host.arrange(occasion, each<u32>(0, 1, 2))
  answer = (party.last_keeper() + 1) % party.guest_count
  var right_ones_named = 0
  for round in 1..party.rounds.size - 1 {
    for earlier in party.guests() {
      for later in party.guests() {
        points = "{"-".repeat(round - 1)}{letter(earlier)}{letter(later)}"
        said = explained(party, answer, points: points, twist: occasion.twist)
          else panic("a wrong answer is always explained")
        is_named = said.contains("your choosing {name_of(later)} in round {round + 1}.")
        is_right = later == party.keeper_after(round + 1)
        expect said.contains("That point was right") == (is_named and is_right)
        if is_named and is_right {
          expect earlier != party.keeper_after(round)
          right_ones_named += 1
        }
      }
    }
  }

  expect right_ones_named > 0
}
