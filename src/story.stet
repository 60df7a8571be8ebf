// The telling: how the day begins, what happens at a stall, the hints, the refusal of a move, the
// pencil's replies, and how the day ends.
import ./banter
import ./clues { Clue, Place }
import ./deduction { Answer }
import ./games { Ending, Game, Hint, Refusal }
import ./grids { Check }
import ./layout { dialogue, listed, paragraph, sections }
import ./puzzles { Soreness, Stall }
import ./reasoning

pub fn opening(game: Game, sore: Soreness?) -> Text {
  scene = paragraph("""
    Kejetia market, Kumasi, and the Accra lorry is warming its engine. You are Azara, eleven
    years a head porter, and you have never misdelivered so much as a pepper. But today the
    depot boy stacked your pan while you signed for it. The waybill says
    {game.notebook().waybill.size} yams. Your neck, which is never wrong, says
    {game.notebook().load_height()}.
    """)
  task = paragraph("""
    You can't see the top of your own head, and there's no room in this crowd to set a load
    down. The lorry's mate has time to pull out one yam, if you can tell him which number it is
    and whose. You open your notebook.
    """)
  kilos = sore else return sections([scene, task])
  sections([scene, sore_neck(kilos), task])
}

fn sore_neck(kilos: Soreness) -> Text {
  paragraph("""
    Yesterday two men said that a deep freezer couldn't be carried to Bantama, so you carried it,
    and invoiced them both. Your neck is too proud to complain, but it's sore, and you put the
    damage at exactly {kilos} kg.
    """)
}

pub const advice = """
  The stallholders can see what you can't, and they all tell the truth about the
  stack as it stands. But each one who helps will put another yam on top of it.
  """

// The porter has just been to this stall.
pub fn visit(game: Game, stall: Stall) -> Text {
  testimony = game.heard().last() else panic("a visit always leaves a clue")
  exchanges = banter.exchanges(stall.keeper)
  exchange = exchanges[Int(stall.gift) % exchanges.size]  // This varies from day to day.
  sections([
    dialogue(exchange.greeting),
    quoted(testimony.clue),
    "{dialogue(exchange.favor)}\nUp goes one of {stall.gift.owner}'s, {stall.weight} kg.",
  ])
}

fn quoted(clue: Clue) -> Text { "    \"{clue.sentence()}\"" }

pub fn refusal(game: Game, reason: Refusal) -> Text {
  match reason {
    :already_asked(stall) =>
      "{stall.keeper.title} has told you once, and you wrote it down. Type look to see."
    :too_heavy(stall) => warning(game, stall)
    :no_warning => "Nobody is arguing with you."
    :crossed_out(Answer { place, yam }) =>
      "You've crossed out {yam.letter()} at {place}. To make that call, rub it out first."
    :empty_rows(places) =>
      "That would leave no plate at {numbers(places)}, so nothing was crossed out."
  }
}

fn warning(game: Game, stall: Stall) -> Text {
  paragraph("""
    WARNING: {stall.keeper.title}'s yam is {stall.weight} kg, and you have {game.spare_kilos()} kg
    to spare. You know your limit to the gram, and this would bring the whole stack down. You
    haven't asked yet. To take it anyway and lose the load, type insist.
    """)
}

pub fn hint(hint: Hint) -> Text {
  paragraph(match hint {
    :heard_enough => "You've heard enough. Only one answer fits, and it's there in your notes."
    :ask(stall) => "More than one answer still fits. Your instinct says {stall.keeper.title}."
    :out_of_reach => """
      More than one answer still fits, and no questions that you can afford will settle it. Rule
      out what you can, and make your best call.
      """
  })
}

pub fn check(found: Check) -> Text {
  match found {
    :too_hasty(places) => "Too hasty at {numbers(places)}."
    :more_to_cross(places) => "All sound. More to cross out at {numbers(places)}."
    :complete => "All sound. Nothing more to cross out."
  }
}

// `objection` is the earliest turn whose clue the supposed load breaks.
pub fn supposition(game: Game, objection: Size?) -> Text {
  turn = objection else return "That fits all you've heard."
  "That can't be. {game.asked[turn].keeper.title} told you:\n{quoted(game.heard()[turn].clue)}"
}

// As in "1, 2 and 4".
fn numbers(places: [Place]) -> Text { listed(places.map(place => "{place}"), "and") }

pub fn ending(game: Game) -> Text {
  proved require game.ending is not none

  how = game.ending else panic("the game is over")
  puzzle = game.revealed()
  var parts: List<Text> = [paragraph(last_scene(how, puzzle.stray())), revealed_stack(game)]
  slips = game.grid.rows_against(puzzle.load)
  if not slips.is_empty() { parts.push("Your pencil went wrong at {numbers(slips)}.") }
  if how is :wrong(called) {
    parts.push(reasoning.judge_wrong_call(puzzle, game.asked, called))
  }

  parts.push("THE REASONING\n{reasoning.explain(puzzle, game.asked)}")
  sections(parts)
}

fn last_scene(how: Ending, stray: Answer) -> Text {
  owner = stray.yam.owner
  match how {
    :proved => """
      "Number {stray.place}," you say. "It's {owner}'s." The mate asks if you're sure. You ask if
      he's sure it's a lorry. He draws it out, and {owner}, arriving at a run, is handed a yam
      before finding the breath to report it missing. "{banter.thanks(stray.yam)}" Somebody calls
      "Ayekoo!" You're already writing the invoice. PROVED.
      """
    :guessed => """
      "Number {stray.place}," you say. "It's {owner}'s." And so it is. The mate is amazed, and
      {owner} is sent for. "{banter.thanks(stray.yam)}" Only you know that the clues allowed another
      answer. You don't care for luck. It can't be invoiced. RIGHT, BUT NOT PROVED.
      """
    :wrong(called) if called.place == stray.place => """
      "Number {called.place}," you say. "It's {called.yam.owner}'s." The mate draws it out, and it's
      the stray all right. {called.yam.owner} is sent for, crosses the whole market, and gives it
      one look. "That is no yam of mine." The lorry leaves with a true load, and you carry the stray
      to {owner} yourself, to put things right. It goes with an apology, and no invoice. RIGHT YAM,
      WRONG OWNER.
      """
    :wrong(called) => """
      "Number {called.place}," you say. "It's {called.yam.owner}'s." The mate draws it out, looks
      at it, and has the sense to say nothing. The lorry leaves with the load unsorted. You'll make
      it good with {owner} from your own purse, and never make that mistake twice. WRONG.
      """
    :dropped(stall) => """
      {stall.keeper.title} sets the yam on top, and for one second it's the finest stack ever seen
      in Kejetia. You feel it go, call "Agoo!" and step clear, so nobody is hurt. By the time the
      last yam is fetched from under the cloth stall, the lorry has gone. DROPPED.
      """
    :gave_up => """
      You wave the lorry on. Better late than wrong, and there's another at four. When the crowd
      thins, you set the pan down and look. THE LORRY HAS LEFT.
      """
  }
}

fn revealed_stack(game: Game) -> Text {
  proved require game.ending is not none

  puzzle = game.revealed()
  stray = puzzle.stray()
  var rows: List<Text> = ["THE STACK"]
  stack = puzzle.load + puzzles.gifts(game.asked)
  for index, yam in reverse stack {
    note = if index >= puzzle.load.size {
      "from {game.asked[index - puzzle.load.size].keeper.short_name()}"
    } else if index + 1 == stray.place {
      "<-- THE STRAY"
    } else {
      ""
    }

    number = "{index + 1}".pad_start(2)
    row = "{number}  (  {yam.letter()}  )  {yam.owner.pad_end(8)} {yam.description().pad_end(24)}"
    rows.push("{row} {note}".trim_end())
  }

  rows.join("\n")
}
