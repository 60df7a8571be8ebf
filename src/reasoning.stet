// Explains, once the game is over, how the clues lead to the stray.
import ./clues { Place }
import ./deduction { Answer, Load, Notebook, Testimony, fits_all }
import ./keepers { Keeper }
import ./layout { labeled, listed, paragraph, sections }
import ./puzzles { Puzzle, Stall }
import ./yams { Yam }

// Up to this many loads or answers are spelled out, so that a reader can check them by eye.
const most_listed = 6

// One clue, with the loads that were possible before it and those that still are.
data Step { keeper: Keeper, testimony: Testimony, before: List<Load>, after: List<Load> }

// What a step shows about one place in the stack.
type Finding = one_of(List<Yam>) | none_of(List<Yam>)

// If the player's own clues fell short, this explains a route that wouldn't have.
pub fn explain(puzzle: Puzzle, asked: [Stall]) -> Text {
  proved require puzzle.is_well_formed() and puzzle.can_walk(asked)

  open = open_answers(puzzle.notebook, puzzle.notebook.possible_loads(puzzle.heard(asked)))
  if open.size == 1 { return argument(puzzle, asked, "Your clues were enough.") }

  shortfall = if open.size <= most_listed {
    "Your clues allowed {listed(open.map(answer => answer_text(answer)), "or")}."
  } else {
    "Your clues allowed {open.size} different answers."
  }

  if puzzle.shortest_route(asked) is some(rest) and not asked.is_empty() {
    advice = "You could still have afforded {names(rest)}, and that would have settled it."
    return argument(puzzle, asked + rest, "{shortfall} {advice}")
  }

  route = puzzle.shortest_route() else panic("every puzzle is dealt with a route")
  advice = "Going to just {names(route)} would have settled it, for {puzzles.weight(route)} kg."
  argument(puzzle, route, "{shortfall} {advice}")
}

// Says whether the player could have known that a wrong call was wrong.
pub fn judge_wrong_call(puzzle: Puzzle, asked: [Stall], called: Answer) -> Text {
  turn = turn_that_ruled_out(puzzle.notebook, puzzle.heard(asked), called)
    else return "Your call fit all that you'd heard, but it wasn't the only one that did."
  "Your call was already ruled out once {asked[turn].keeper.title} had spoken."
}

// Some load that has this answer fits all of the testimony at once.
spec fn could_be_right(notebook: Notebook, heard: [Testimony], answer: Answer) -> Bool {
  any load: Load {
    fits_all(load, notebook, heard) and notebook.find_stray(load) == answer
  }
}

// Returns the first turn whose clue, together with those before it, leaves no room for the call.
fn turn_that_ruled_out(notebook: Notebook, heard: [Testimony], called: Answer) -> Size? {
  claim if result is some(turn) {
    turn < heard.size and not could_be_right(notebook, heard[..turn + 1], called)
  }

  claim if could_be_right(notebook, [], called) {
    could_be_right(notebook, heard[..result else heard.size], called)
  }

  loads = notebook.possible_loads().filter(load => notebook.find_stray(load) == called)
  for turn in 0..heard.size {
    invariant if could_be_right(notebook, [], called) {
      could_be_right(notebook, heard[..turn], called)
    }

    if deduction.fitting(loads, heard[..turn + 1]).is_empty() { return turn }
  }

  none
}

fn argument(puzzle: Puzzle, route: [Stall], preface: Str) -> Text {
  var parts: List<Text> = [paragraph(preface)]
  for index, step in steps(puzzle, route) {
    on_top = step.testimony.on_top.map(yam => yam.letter())
    view = if on_top.is_empty() { "" } else { ", with {listed(on_top, "and")} on top" }
    quote = "{step.keeper.short_name()}{view}: \"{step.testimony.clue.sentence()}\""
    parts.push(
      "{labeled("{index + 1}. ", quote)}\n{labeled("   ", findings(puzzle.notebook, step))}"
    )
  }

  stray = puzzle.stray()
  parts.push("So the stray is number {stray.place}, and it's {stray.yam.owner}'s.")
  sections(parts)
}

spec fn is_argument(notebook: Notebook, taken: [Step]) -> Bool {
  every index, step in taken {
    leaves(notebook, taken[..index], step.before)
      and leaves(notebook, taken[..index + 1], step.after)
  }
}

// These are all the loads that the notebook and the quoted clues allow, and no others.
spec fn leaves(notebook: Notebook, quoted: [Step], loads: [Load]) -> Bool {
  every load: Load {
    loads.has(load) == fits_all(load, notebook, quoted.map(step => step.testimony))
  }
}

// Takes the most telling clue each time, as a solver would, and stops when the answer is settled.
fn steps(puzzle: Puzzle, route: [Stall]) -> List<Step> {
  // Each step quotes what its stallholder says on the route.
  claim every step in result {
    any turn in 0..route.size {
      step.keeper == route[turn].keeper
        and step.testimony == puzzle.testimony(route[..turn], route[turn])
    }
  }

  // A step leaves just the loads that fit the clues quoted so far, and the last leaves one answer.
  claim is_argument(puzzle.notebook, result)
  claim if result.last() is some(step) { puzzle.notebook.agreed_answer(step.after) is not none }

  heard = puzzle.heard(route)
  var loads = puzzle.notebook.possible_loads(), taken = List<Step>()
  while puzzle.notebook.agreed_answer(loads) is none {
    invariant leaves(puzzle.notebook, taken, loads) and is_argument(puzzle.notebook, taken)
    invariant if taken.last() is some(step) { step.after == loads }

    turn = heard.find_min_by(testimony => loads.count(load => testimony.fits(load)))
      else panic("a proof has a clue")
    after = deduction.fitting(loads, [heard[turn]])
    if after.size == loads.size { panic("the route doesn't prove the answer") }
    taken.push(Step { keeper: route[turn].keeper, testimony: heard[turn], before: loads, after })
    loads = after
  }

  taken
}

fn findings(notebook: Notebook, step: Step) -> Text {
  var places_by_finding = Map<Finding, List<Text>>()
  for place in 1..=notebook.load_height() {
    if about_place(notebook, step, place) is some(finding) {
      places_by_finding.get_or_insert(finding, []).push("{place}")
    }
  }

  var found = places_by_finding.map((finding, places) => finding.sentence(places))
  if about_stray(notebook, step.after) != about_stray(notebook, step.before) {
    found.push(about_stray(notebook, step.after))
  }

  found.push(about_loads(step))
  found.join(" ")
}

// Says what the yam can be or what it no longer can, whichever is shorter.
fn about_place(notebook: Notebook, step: Step, place: Place) -> Finding? {
  // It's true of every load that the step leaves.
  claim every load in step.after {
    if notebook.allows(load) and place <= load.size {
      match result {
        some(:one_of(yams)) => yams.has(load[place - 1])
        some(:none_of(yams)) => not yams.has(load[place - 1])
        none => true
      }
    }
  }

  possible = notebook.yams_at(step.after, place)
  ruled_out = notebook.yams_at(step.before, place).filter(yam => not possible.has(yam))
  if ruled_out.is_empty() { return none }
  if possible.size <= max(ruled_out.size, 2) { :one_of(possible) } else { :none_of(ruled_out) }
}

fn Finding.sentence(self, places: [Text]) -> Text {
  subject = if places.size == 1 { "Number {places[0]}" } else { "Numbers {listed(places, "and")}" }
  match self {
    :one_of([yam]) => "{subject} must be {yam.letter()}."
    :one_of(yams) => "{subject} can only be {either(yams)}."
    :none_of(yams) => "{subject} can't be {either(yams)}."
  }
}

fn about_stray(notebook: Notebook, loads: [Load]) -> Text {
  open = open_answers(notebook, loads)
  owners = notebook.suspects.filter(yam => open.any(answer => answer.yam == yam))
  places = Set.of(open.map(answer => answer.place)).keys().map(place => "{place}")
  "The stray is {either(owners)}, at {listed(places, "or")}."
}

fn about_loads(step: Step) -> Text {
  left = "That leaves {step.after.size} of {step.before.size} ways to stack the load"
  if step.after.size > most_listed { return "{left}." }
  spelled = step.after.map(load => load.map(yam => yam.letter()).join("-"))
  "{left}, from the bottom up: {listed(spelled, "or")}."
}

fn open_answers(notebook: Notebook, loads: [Load]) -> List<Answer> {
  answers = Set.of(loads.filter_map(load => notebook.find_stray(load))).keys()
  answers.sorted_by(answer => (answer.place, Int(answer.yam)))
}

fn answer_text(answer: Answer) -> Text { "{answer.yam.letter()} at {answer.place}" }

fn either(yams: [Yam]) -> Text { listed(yams.map(yam => yam.letter()), "or") }

fn names(route: [Stall]) -> Text {
  route.map(stall => stall.keeper.short_name()).join(", then ")
}
