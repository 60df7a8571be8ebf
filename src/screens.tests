import ./dealer { Level }
import ./helpers/playing { after, reply }
import ./helpers/printed { expect_tidy, unwrapped }
import ./helpers/refereed { read_notes }
import ./play { begin, respond }
import ./helpers/samples { puzzle }

test "a look shows the stack, the clues, and what each question would cost" {
  expect look(after(puzzle(), ["esi"])) == """
     4 [B]   (  ?  )                    WAYBILL
     3     (  ?  )                      [B] Baffour  blunt, smooth, muddy
     2     (  ?  )                      [L] Lariba   forked, smooth, muddy
     1     (  ?  )                      SUSPECTS
           \\=====/                      [A] Akosua   forked, bristled, red
            (o_o)                       [K] Kwame    blunt, smooth, red
             /_\\

    Tik-tik. Your neck would like it known that it's counting too.
    WARNING: 4 kg to spare. You can afford only one more question.

    YOU'VE HEARD
    Esi, at 3 high:     Nothing bristled touches the bottom.

    ASK     TO LEARN                         AND TAKE
    Yaw     the earth of number 3            [B] 3 kg
    Tetteh  how many in all are bristled     [L] 3 kg
    Vida    where the highest forked one is  [L] 5 kg  TOO HEAVY
    """
}

test "the warnings come before the limit" {
  expect spare_room(after(puzzle(), [])) == "You can carry 6 kg more."
  expect spare_room(after(puzzle(), ["yaw"]))
    == "WARNING: 3 kg to spare. You can afford only one more question."
  expect spare_room(after(puzzle(), ["yaw", "tetteh"]))
    == "WARNING: 0 kg to spare. Any yam on offer would bring the stack down."
}

test "the help says which yam touches the bottom" {
  expect help.contains(`"Touches the bottom" is about number 1 alone`)
}

test "the help explains both halves of never two" {
  told = unwrapped(help)
  expect told.contains(`never two" means that some muddy one lies just above a forked one, and`)
  expect told.contains("no muddy one anywhere in the stack lies just above two forked ones.")
}

test "the prompt offers the pencil, and the help explains it" {
  expect prompt.contains("pencil") and prompt.size <= layout.width
  command = each("pencil", "rub", "check", "suppose")
  expect help.lines().any(line => line.starts_with("{command} "))
}

test "the help shows suppose without a load" {
  expect help.lines()
    .has("suppose LETTERS     Try a starting load, from the bottom up, on the clues.")
  expect not help.contains("H M A C F")
}

test "the help and the notebook fit the terminal" {
  game = Game(dealer.deal(:hard, 1))
  for line in ["help", "notebook", "hint", "name 1 z", "quit"] { expect_tidy(reply(game, line)) }
}

test "the opening and the notebook tell of the same yams as the key" {
  var game = Game(dealer.deal(each(Level.all), each(1..=3)))
  notes = read_notes(edit game)
  shown = respond(edit game, "notebook")
  notes.expect_same_plates(shown)
  expect begin(game, sore: none).contains(shown)
  opening = unwrapped(begin(game, sore: none))
  expect opening.contains("The waybill says {notes.waybill.size} yams.")
  expect opening.contains("which is never wrong, says {notes.load_height()}.")
}
