import ./dealer { Level }
import ./helpers/playing { after, refusal, reply }
import ./helpers/samples
import ./plates

fn read(line: Str) -> Command { parse(line, samples.puzzle().notebook) }

test read {
  "ask esi"             => :ask(:esi)
  "  Ask  Auntie Esi! " => :ask(:esi)
  "a yaw"               => :ask(:yaw)
  "tetteh"              => :ask(:tetteh)
  "name 3 A"            => :call(Answer { place: 3, yam: :akosua })
  "name 3 [A]"          => :call(Answer { place: 3, yam: :akosua })
  "name 3 Akosua's"     => :call(Answer { place: 3, yam: :akosua })
  "name kwame, 1"       => :call(Answer { place: 1, yam: :kwame })
  ""                    => :look
  "look"                => :look
  "notebook"            => :notebook
  "help"                => :help
  "hint"                => :hint
  "insist"              => :insist
  "QUIT"                => :quit
}

test "a slip is refused, and isn't taken for a question or a call" {
  expect read(each("dance", "3", "quit now", "é")) fails :unknown_command
  expect read(each("ask", "ask es", "ask akosua", "ask esi yaw")) fails :unknown_keeper
  expect read(each("name", "name 3", "name a", "name a k", "name 3 a k")) fails :incomplete_call
  expect read("name 99999999999999999999 a") fails :incomplete_call
  expect read(each("name 0 a", "name 4 a", "name -1 a")) fails :not_in_load
  expect read(each("name 1 b", "name 1 Baffour's")) fails :on_waybill
  expect read(each("name 1 c", "name 1 2", "name 1 []", "name 1 a's")) fails :not_in_notebook
}

// The sample's waybill is B and L, and its suspects are A and K.
test "a pencil line gives the plates to cross out" {
  expect read("Pencil") == :grid
  expect read(each("pencil 3 not b a", "PENCIL 3, 3 NOT Akosua's, [B], baffour", "pencil 3 l k"))
    == :cross_out(Patch { places: [3], yams: [:baffour, :akosua] })
  expect read(each("pencil all not forked", "pencil 3 1 2 blunt"))
    == :cross_out(Patch { places: [1, 2, 3], yams: [:lariba, :akosua] })
  expect read("pencil 1 not sandy") == :cross_out(Patch { places: [1], yams: [] })
}

test "a slip of the pencil is refused for what it is" {
  expect read(each("pencil b", "pencil not b", "pencil b 3", "pencil 1-3 b")) fails :no_numbers
  expect read(each("pencil 0 b", "pencil 1 4 b", "pencil -1 not b")) fails :not_in_grid
  expect read(each("pencil 3", "pencil all", "pencil 3 not")) fails :no_plates
  expect read(each("pencil 3 b c", "pencil 3 not ba", "pencil 3 toe")) fails :unknown_plate
  expect read(each("pencil 3 red muddy", "pencil 3 b red", "pencil 3 red b")) fails :mark_not_alone
  expect read(each("pencil 1 b 2 l", "pencil all 3 b", "pencil 3 all b")) fails :late_number
  expect read(each("pencil 3 b not l", "pencil 3 not not b")) fails :misplaced_not
}

test "a rub line gives the plates to restore" {
  expect read("rub 2") == :rub(Patch { places: [2], yams: [:baffour, :lariba, :akosua, :kwame] })
  expect read(each("rub all red", "rub 1 2 3 [K] Akosua's"))
    == :rub(Patch { places: [1, 2, 3], yams: [:akosua, :kwame] })

  // A mark that no plate shows isn't taken for the whole row.
  expect read("rub 2 sandy") == :rub(Patch { places: [2], yams: [] })
}

test "a supposed load is read from the bottom up, and hyphens may join it" {
  line = each("suppose L A B", "suppose l-a-b.", "Suppose [L]-Akosua's, baffour", "suppose l - a b")
  expect read(line) == :suppose([:lariba, :akosua, :baffour])
}

test "a supposed load is accepted just when the notebook allows it" {
  notebook = samples.puzzle().notebook
  load = List.filled_by(each(1..=4), _ => each(notebook.yams()))
  command: Command? = read("suppose {load.map(yam => yam.letter()).join("-")}") catch _ { none }
  expect command == if notebook.possible_loads().has(load) { :suppose(load) } else { none }
}

test "a call can use either word of a plate's heading, just as it's printed" {
  notebook = dealer.deal(each(Level.all), 1).notebook
  for yam in notebook.yams() {
    for word in plates.draw([yam]).lines()[0].words() {
      line = "name 1 {word}"
      if notebook.waybill.has(yam) {
        expect parse(line, notebook) fails :on_waybill
      } else {
        expect parse(line, notebook) == :call(Answer { place: 1, yam })
      }
    }
  }
}

test "l, n, h and exit stand for their commands, and q for none" {
  game = after(samples.day_12, [])
  for (short, full) in [("l", "look"), ("n", "notebook"), ("h", "help")] {
    expect reply(game, full) == reply(game, short)
  }

  expect refusal(game, "q")
    == "The market is loud, and that got lost. Type help for what you can do."
  expect reply(game, "exit") == reply(game, "quit")
}
