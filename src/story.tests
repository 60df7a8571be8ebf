import ./helpers/printed { unwrapped }
import ./samples

test "a visit has the stallholder's banter, the clue and the yam" {
  var game = Game(samples.puzzle())
  _ = game.ask(samples.esi)
  [greeting, clue, favor] = visit(game, samples.esi).split_text("\n\n").list() else panic("3 parts")
  expect greeting.contains("Auntie Esi")
  expect clue == `    "Nothing bristled touches the bottom."`
  expect unwrapped(favor).ends_with("Up goes one of Baffour's, 2 kg.")
}
