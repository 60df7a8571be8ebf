// Whole games, judged by a referee who sees only the printed lines.
import ./dealer { Level }
import ./referee

type Day = Int where 1 <= it <= 1000
type Visits = List<Keeper> where it.size <= 10

fn expect_tidy(printed: Str) {
  expect printed.is_ascii() and printed.lines().all(line => line.size <= 78)
}

fn read_notes(edit game: Game) -> referee.Referee { referee.read(respond(edit game, "look")) }

// Returns whether she was warned off.
fn visit(edit game: Game, keeper: Keeper) -> Bool {
  before = read_notes(edit game)
  reply = respond(edit game, "ask {keeper.name}")
  expect_tidy(reply)
  before.expect_fair_reply(keeper.short_name(), reply, read_notes(edit game))
}

test "whoever is asked, the clues are true and the call is judged fairly" (
  day: Day,
  visits: Visits,
  choice: u8,
) {
  set_time_limit(120s)
  var game = Game(dealer.deal(:easy, day))
  expect_tidy(begin(game))
  for keeper in visits { _ = visit(edit game, keeper) }

  notes = referee.read(respond(edit game, "look"))
  expect notes.remarks.size == notes.gifts.size
  open = notes.open_calls()
  call = open[Int(choice) % open.size]
  ending = respond(edit game, "name {call}")
  expect_tidy(ending)

  stack = referee.revealed_stack(ending)
  expect notes.is_all_true_of(stack)
  expect stack[notes.waybill.size + 1..] == notes.gifts
  [stray] = stack.filter(letter => not notes.waybill.has(letter)) else panic("not one stray")
  is_right = call == referee.call_for(stack, stray)
  expect ending.contains("WRONG.") == not is_right
  expect ending.replace("\n", " ").contains("NOT PROVED.") == (is_right and open.size > 1)
  expect ending.contains("Your clues were enough.") == (open.size == 1)
  expect_sound(ending, stack)
}

// Checks each finding such as "Numbers 1 and 2 can't be A or K" against the real stack.
fn expect_sound(ending: Str, stack: [Text]) {
  sentences =
    ending.words().list().join(" ").split('.').map(sentence => sentence.trim_chars(punctuation))
  for sentence in sentences.filter(sentence => sentence.starts_with("Number")) {
    (subject, some(yams)) = sentence.cut_text(" be ") else continue
    for place in subject.words().filter_map(word => word.trim_chars(",").to_int()) {
      expect yams.contains(stack[place - 1]) != subject.ends_with("can't")
    }
  }
}

const punctuation = ascii_set("\" ")

test "following the hints always gives the referee a proof" {
  set_time_limit(120s)
  var game = Game(dealer.deal(each(Level.all), each(1..=2)))
  while respond(edit game, "hint").cut_text("instinct says ").1 is some(name) {
    reply = respond(edit game, "ask {name}")
    expect reply.replace("\n", " ").contains("Up goes")
  }

  [call] = referee.read(respond(edit game, "look")).open_calls() else panic("there's no proof")
  ending = respond(edit game, "name {call}")
  expect ending.replace("\n", " ").contains("invoice. PROVED.")
  expect_sound(ending, referee.revealed_stack(ending))
}

test "the help and the notebook fit the terminal" {
  var game = Game(dealer.deal(:hard, 1))
  expect_tidy(respond(edit game, each("help", "notebook", "hint", "name 1 z", "quit")))
}
