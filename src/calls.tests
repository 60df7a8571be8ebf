// Naming the stray. What the grid does to a call is in pencil.tests.
import ./helpers/playing { after, refusal, reply }
import ./helpers/printed { paragraphs }
import ./helpers/samples { day_12, worked_puzzle }

test "the right number with the wrong owner has its own scene, and then ends as a wrong call" {
  game = after(worked_puzzle("J-K-B-H"), ["pokua", "vida", "serwaa", "kojo"])
  ending = reply(game, "name 2 M")
  [scene, revealed, judgment, reasoning, ..] = paragraphs(ending) else panic("a part is missing")
  expect scene.contains("Mansa is sent for") and scene.contains("Kwame")
  expect not scene.contains("unsorted")
  expect scene.ends_with(" RIGHT YAM, WRONG OWNER.")
  expect revealed.starts_with("THE STACK")
  expect judgment == "Your call was already ruled out once Kojo had spoken."
  expect reasoning == "THE REASONING Your clues were enough."
}

test "a call that can't be right is refused, and for its number before its plate" {
  game = after(day_12, ["ask vida"])
  expect refusal(game, each("name 6 H", "name 6 K"))
    == "The stray was on your head before you asked anyone. Pick one of those numbers."
  expect refusal(game, "name H 5")
    == "That trader is on your waybill. The stray belongs to one of the suspects."
  expect refusal(game, "name 5 K")
    == "That's no plate in your notebook. The stray belongs to one of the suspects."
}
