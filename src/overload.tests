// The warning about a yam that's too heavy, and the offer to insist that comes with it.
import ./helpers/playing { after, reply }
import ./helpers/printed { paragraphs }
import ./helpers/samples { day_12 }
import ./models/referee { revealed_stack }
import ./play { respond }

const full_load: List<Str> = ["ask vida", "ask yaw", "ask tetteh", "ask pokua"]

test "insisting takes the yam of the latest warning, whatever she has looked at since" {
  var game = after(day_12, full_load)
  expect game.spare_kilos() == 0
  expect respond(edit game, "ask esi").starts_with("WARNING: Auntie Esi's yam")
  expect respond(edit game, "ask kojo").starts_with("WARNING: Kojo's yam")
  for line in ["hint", "look", "notebook", "help"] { _ = respond(edit game, line) }

  ending = reply(game, "insist")
  scene = paragraphs(ending)[0]
  expect scene.starts_with("Kojo sets the yam on top") and scene.ends_with(" DROPPED.")
  expect revealed_stack(ending).size == 9
}

test "a repeated question withdraws the offer to insist, and the game goes on" {
  var game = after(day_12, full_load)
  expect respond(edit game, "ask esi").starts_with("WARNING")
  expect respond(edit game, "ask vida")
    == "Sister Vida has told you once, and you wrote it down. Type look to see."
  expect respond(edit game, "insist") == "Nobody is arguing with you."
  expect paragraphs(reply(game, "name 3 A"))[0].ends_with(" RIGHT, BUT NOT PROVED.")
}
