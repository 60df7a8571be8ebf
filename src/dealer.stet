// Deals puzzles at random, and keeps the first that's fair.
import random
import ./clues { Look, Place }
import ./deduction { Answer, Load, Notebook }
import ./keepers { Keeper }
import ./puzzles { Kilos, Puzzle, Soreness, Stall }
import ./yams { Mark, Yam }

// No proof is shorter than `questions`. Of the trial walks, at least `lucky_walks` find a proof.
pub table Level | waybill_size: Size | allowance: Kilos | questions: Size | lucky_walks: Size {
  easy          | 3                  | 12               | 2               | 7
  usual         | 4                  | 14               | 3               | 5
  hard          | 5                  | 16               | 3               | 4
}

const suspect_count = 3
const trial_walks = 10

// Listing a notebook's loads is the slow part of a deal, so each list is used several times.
const tries_per_notebook = 20

// Which number holds a day's stray, the index of its owner among the notebook's suspects, and which
// number Yaw looks at.
data Lot { place: Place, suspect: Size, watched: Place }

fn draw_lot(level: Level, day: Int) -> Lot {
  // The day's earlier streams are for the rest of each level's puzzle.
  var rng = random.stream(day, Level.all.size + Int(level))
  height = level.waybill_size + 1
  Lot {
    place: rng.between(1, height),
    suspect: rng.below(suspect_count),
    watched: rng.between(2, height),
  }
}

// The same level and day always give the same puzzle.
pub fn deal(level: Level, day: Int) -> Puzzle {
  claim result.is_well_formed() and result.allowance == level.allowance

  // The lot alone decides the stray, so the deal is as even as the lot is.
  spec drawn = draw_lot(level, day)
  claim result.notebook.find_stray(result.load) is some(stray)
    and stray.place == drawn.place
    and result.notebook.suspects.get(drawn.suspect) == stray.yam

  // It also decides the only number that a stall names, so that's no guide to the stray.
  claim every stall in result.stalls {
    if stall.look is :place(place, _) { place == drawn.watched }
  }

  // Whoever is asked first, some route that starts there is a proof.
  claim every first in result.stalls {
    any route: List<Stall> { route.first() == first and result.is_proof(route) }
  }

  // No proof takes fewer than three questions, or two on the easy level.
  claim every route: List<Stall> {
    if result.is_proof(route) {
      route.size >= if level is :easy { 2 } else { 3 }
    }
  }

  // She has to choose whom to ask, since she can't carry everyone's yam.
  claim result.stalls.sum(stall => stall.weight) > result.allowance

  claim result.stalls.map(stall => stall.keeper) == Keeper.all

  // Some strays are easier to prove than others, so the lot has to stand however many tries fail.
  lot = draw_lot(level, day)
  var rng = random.stream(day, Int(level))
  loop {
    notebook = propose_notebook(level, edit rng)
    loads = notebook.possible_loads()
    answer = Answer { place: lot.place, yam: notebook.suspects[lot.suspect] }
    candidates = loads.filter(load => notebook.find_stray(load) == answer)
    rivals = jumbled(loads.filter(load => notebook.find_stray(load) != answer))
    for _ in 0..tries_per_notebook {
      load = pick(candidates, edit rng)
      stalls = Keeper.all.map(keeper => propose_stall(keeper, notebook, lot.watched, edit rng))
      puzzle = Puzzle { notebook, load, stalls, allowance: level.allowance }
      if is_forgiving(puzzle, level, rivals, edit rng) and is_fair(puzzle, level) { return puzzle }
    }
  }
}

// Returns the day's ordinary puzzle with a lower limit, or none if no proof fits within that.
pub fn deal_sore(level: Level, day: Int, sore: Soreness) -> Puzzle? {
  spec ordinary = deal(level, day)
  claim if result is some(dealt) {
    identical(dealt, Puzzle { ..ordinary, allowance: dealt.allowance })
      and dealt.allowance == ordinary.allowance - sore
  }

  // She's never sent out with a load that she can't prove.
  claim if result is some(dealt) { dealt.is_well_formed() and dealt.has_proof() }

  // It's refused just when each of the ordinary day's proofs would overload her.
  claim (result is none) == every route: List<Stall> {
    if ordinary.is_proof(route) { route.sum(stall => stall.weight) > ordinary.allowance - sore }
  }

  puzzle = Puzzle { ..deal(level, day), allowance: level.allowance - sore }
  if puzzle.shortest_route() is none { none } else { puzzle }
}

// Returns a day that takes this sore neck, and its puzzle. That's `first` or else a later day.
pub fn find_sore_day(level: Level, first: Int, sore: Soreness) -> (Int, Puzzle) {
  claim deal_sore(level, result.0, sore) == result.1
  claim result.1.is_well_formed() and result.1.has_proof()

  // It only passes over the first day if that can't take the sore neck.
  claim if deal_sore(level, first, sore) is not none { result.0 == first }

  // The first day's lot still decides the stray, so the choice is as even as the lot is.
  spec drawn = draw_lot(level, first)
  claim draw_lot(level, result.0) == drawn
  claim result.1.notebook.find_stray(result.1.load) is some(stray)
    and stray.place == drawn.place
    and result.1.notebook.suspects.get(drawn.suspect) == stray.yam

  // Some strays take more kilos to prove than others, so just any later day would favor the rest.
  lot = draw_lot(level, first)
  var day = first
  loop {
    if draw_lot(level, day) == lot and deal_sore(level, day, sore) is some(puzzle) {
      return (day, puzzle)
    }

    day += 1
  }
}

// Loads that are listed together are alike, so a search for one that fits the clues ends much
// sooner in a jumbled list. The order changes no puzzle, so it needn't come from the day.
fn jumbled(take loads: List<Load>) -> List<Load> {
  var rng = random.new(0)
  rng.shuffle(edit loads)
  loads
}

// A proof that only one choice of stalls can reach would be a lottery. So this sends porters around
// the market at random, and counts how many of them hear enough to rule out all the `rivals`, which
// are the loads with another stray.
fn is_forgiving(puzzle: Puzzle, level: Level, rivals: [Load], edit rng: random.Rng) -> Bool {
  // A load that wasn't dealt by the lot would be its own rival, and the deal might never end.
  require not rivals.has(puzzle.load)

  var misses = 0
  for _ in 0..trial_walks {
    var asked = List<Stall>()
    while rng.choice(puzzle.affordable(asked)) is some(stall) { asked.push(stall) }
    heard = puzzle.heard(asked)
    if rivals.any(load => heard.all(testimony => testimony.fits(load))) { misses += 1 }
    if misses > trial_walks - level.lucky_walks { return false }
  }

  true
}

// She has to choose whom to ask. The first question is asked blind, so no choice of it may put the
// proof out of reach.
fn is_fair(puzzle: Puzzle, level: Level) -> Bool {
  proved require puzzle.is_well_formed()
  proved require every stall in puzzle.stalls { stall.weight <= puzzle.allowance }
  claim if result {
    every first in puzzle.stalls {
      any route: List<Stall> { route.first() == first and puzzle.is_proof(route) }
    }
  }

  if puzzles.weight(puzzle.stalls) <= puzzle.allowance { return false }
  route = puzzle.shortest_route() else return false
  route.size >= level.questions
    and puzzle.stalls.all(first => puzzle.shortest_route([first]) is not none)
}

fn propose_notebook(level: Level, edit rng: random.Rng) -> Notebook {
  claim never panics  // So no trader is both on the waybill and a suspect.

  traders = rng.sample(Yam.all, level.waybill_size + suspect_count)

  // allow(slow-guard): it compares three suspects with at most five yams, once for each notebook.
  Notebook {
    waybill: traders[..level.waybill_size].sorted_by(yam => Int(yam)),
    suspects: traders[level.waybill_size..].sorted_by(yam => Int(yam)),
  }
}

// The gift comes from a trader on the waybill, so that it's never a second stray.
fn propose_stall(
  keeper: Keeper,
  notebook: Notebook,
  watched: Place,
  edit rng: random.Rng,
) -> Stall {
  claim result.keeper == keeper and notebook.waybill.has(result.gift) and result.weight <= 4
  claim if result.look is :place(place, _) { place == watched }

  Stall {
    keeper,
    look: propose_look(keeper, notebook, watched, edit rng),
    gift: pick(notebook.waybill, edit rng),
    weight: rng.between(2, 4),
  }
}

fn propose_look(keeper: Keeper, notebook: Notebook, watched: Place, edit rng: random.Rng) -> Look {
  // A mark makes for a dull question if none of the waybill's yams shows it, or all of them do.
  present = Mark.all.filter(mark => notebook.waybill.any(yam => yam.shows(mark)))
  mark = pick(present.filter(mark => not notebook.waybill.all(yam => yam.shows(mark))), edit rng)
  other = pick(present.filter(other => other.feature != mark.feature), edit rng)
  match keeper {
    :esi => :bottom(mark)
    :kojo => :low_count(mark)
    :yaw => :place(watched, mark.feature)
    :musa => :lowest(mark)
    :vida => :highest(mark)
    :tetteh => :count(mark)
    :serwaa => :beneath(mark, other)
    :pokua => :touching(mark, other)
  }
}

fn pick<T: Copy>(choices: [T], edit rng: random.Rng) -> T {
  rng.choice(choices) else panic("the yams on a waybill differ, so there's always a choice")
}
