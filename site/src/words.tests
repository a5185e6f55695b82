import ./game { judge }
import ./scripts { guest, scripted }

test "every slip that's blamed is described, in the order of the rounds" {
  verdict = judge(scripted(5, "BA, CB, DC"), guest("D"))
  expect explanation(verdict, guest("D"))
    == "No single slip leads to Dev, but 3 would. Perhaps you read Basil’s whisper to Ada in round 1 backwards, then read Cleo’s whisper to Basil in round 2 backwards, then read Dev’s whisper to Cleo in round 3 backwards."
}
