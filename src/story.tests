import ./helpers/playing { after }
import ./helpers/printed { unwrapped }
import ./helpers/samples

test "a visit has the stallholder's banter, the clue and the yam" {
  game = after(samples.puzzle(), ["esi"])
  [greeting, clue, favor] = visit(game, samples.esi).split_text("\n\n").list() else panic("3 parts")
  expect greeting.contains("Auntie Esi")
  expect clue == `    "Nothing bristled touches the bottom."`
  expect unwrapped(favor).ends_with("Up goes one of Baffour's, 2 kg.")
}
