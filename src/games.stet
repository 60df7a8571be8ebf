// The rules of play. The puzzle is private here, so that no screen can show the stack too early.
import ./clues { Place }
import ./deduction { Answer, Load, Notebook, Testimony, fits_all }
import ./grids { Check, Grid, Patch }
import ./puzzles { Kilos, Puzzle, Stall }
import ./yams { Yam }

pub type Ending = proved | guessed | wrong(Answer) | dropped(Stall) | gave_up

pub type Hint = heard_enough | ask(Stall) | out_of_reach

// A move that's refused fails with one of these. It changes nothing, except that a refused question
// still makes or withdraws the offer to insist.
pub type Refusal =
  | already_asked(Stall)
  | too_heavy(Stall)
  | no_warning
  | crossed_out(Answer)
  | empty_rows(List<Place>)

// `warned_about` is the stall whose yam the porter has just been told she can't carry.
pub type Game {
  puzzle: Puzzle,
  pub readonly asked: List<Stall> = [],
  pub readonly warned_about: Stall? = none,
  pub readonly ending: Ending? = none,
  pub readonly grid: Grid = Grid(),
}
  claim @puzzle.is_well_formed() and @puzzle.can_walk(@asked)
  // Exactly one yam in the stack is off the waybill, however many she has been handed.
  claim (@puzzle.load + @asked.map(stall => stall.gift)).count(
    yam => not @puzzle.notebook.waybill.has(yam)
  ) == 1
  // Every row of the grid keeps a plate.
  claim every place in 1..=@puzzle.notebook.load_height() {
    any yam: Yam {
      @puzzle.notebook.has_plate(yam) and not @grid.is_crossed(place, yam)
    }
  }
  // She never carries more than she can.
  claim puzzles.weight(@asked) <= @puzzle.allowance
  // She's only warned about a yam that really is too heavy.
  claim if @warned_about is some(stall) {
    puzzles.weight(@asked) + stall.weight > @puzzle.allowance
  }
  // The load only falls under a yam that she was warned about.
  claim if @ending is some(:dropped(stall)) { @warned_about == stall }

pub fn Game.new(take puzzle: Puzzle) -> Game {
  proved require puzzle.is_well_formed()

  proof deduction.allowed_loads_have_one_stray(puzzle.notebook, puzzle.load)
  Game { puzzle }
}

pub fn Game.notebook(self) -> read Notebook { @puzzle.notebook }

pub fn Game.stalls(self) -> [Stall] { @puzzle.stalls }

pub fn Game.allowance(self) -> Kilos { @puzzle.allowance }

pub fn Game.spare_kilos(self) -> Int { @puzzle.allowance - puzzles.weight(@asked) }

pub fn Game.can_afford(self, stall: Stall) -> Bool { @puzzle.can_afford(@asked, stall) }

pub fn Game.affordable(self) -> List<Stall> { @puzzle.affordable(@asked) }

pub fn Game.heard(self) -> List<Testimony> { @puzzle.heard(@asked) }

// The two games differ only in the load, and the porter has heard nothing that tells them apart.
pub spec fn Game.looks_like(self, other: Game) -> Bool {
  identical(@puzzle.notebook, other.puzzle.notebook)
    and identical(@puzzle.stalls, other.puzzle.stalls)
    and @puzzle.allowance == other.puzzle.allowance
    and identical(@asked, other.asked)
    and identical(@warned_about, other.warned_about)
    and identical(@ending, other.ending)
    and identical(@grid, other.grid)
    and identical(@heard(), other.heard())
}

pub fn Game.hint(self) -> Hint {
  claim (result is :heard_enough) == @puzzle.is_proof(@asked)
  claim (result is :out_of_reach)
    == not any route: List<Stall> { @asked.is_prefix_of(route) and @puzzle.is_proof(route) }
  claim if result is :ask(stall) {
    any route: List<Stall> {
      (@asked + [stall]).is_prefix_of(route) and @puzzle.is_proof(route)
    }
  }

  route = @puzzle.shortest_route(@asked) else return :out_of_reach
  if route.first() is some(stall) { :ask(stall) } else { :heard_enough }
}

pub fn Game.revealed(self) -> Puzzle {
  require @ending is not none
  proved require @ending is not none

  @puzzle
}

pub fn Game.ask(edit self, stall: Stall) {
  require @ending is none
  require @stalls().has(stall)
  proved require @stalls().has(stall)
  claim @ending is none
  spec is_new = not (old @asked).has(stall)
  claim succeeds == (is_new and stall.weight <= (old self).spare_kilos())
  claim (fails Refusal.too_heavy(_)) == (is_new and stall.weight > (old self).spare_kilos())
  claim (fails Refusal.already_asked(_)) == not is_new
  claim @asked == if succeeds { old @asked + [stall] } else { old @asked }
  claim @warned_about == if fails Refusal.too_heavy(_) { stall } else { none }
  claim identical(@grid, old @grid)

  @warned_about = none
  if @asked.has(stall) { fail Refusal.already_asked(stall) }
  if not @can_afford(stall) {
    @warned_about = stall
    fail Refusal.too_heavy(stall)
  }

  @asked.push(stall)
}

// Takes the yam that she was just warned about.
pub fn Game.insist(edit self) {
  require @ending is none
  claim @ending == if @warned_about is some(stall) { :dropped(stall) } else { none }
  claim fails == (@warned_about is none)

  stall = @warned_about else fail Refusal.no_warning
  @ending = :dropped(stall)
}

pub fn Game.call(edit self, answer: Answer) {
  require @ending is none
  spec is_taken = not (old @grid).is_crossed(answer.place, answer.yam)
  claim succeeds == is_taken
  claim if not is_taken { identical(self, old self) }

  // Otherwise she wins just when the yam at that place is that trader's, and isn't on the waybill.
  claim (@ending is some(:proved | :guessed))
    == (is_taken
      and @puzzle.load.get(answer.place - 1) == answer.yam
      and not @puzzle.notebook.waybill.has(answer.yam))
  claim (@ending is some(:proved | :guessed))
    == (is_taken and @puzzle.notebook.find_stray(@puzzle.load) == answer)

  // It's proved just when it's the stray of every load that fits what she was told.
  claim (@ending is some(:proved))
    == (is_taken and every load: Load {
      if fits_all(load, @puzzle.notebook, @heard()) { @puzzle.notebook.find_stray(load) == answer }
    })

  claim if is_taken {
    @ending is some(:proved | :guessed) or @ending == :wrong(answer)
  }

  claim @asked == old @asked

  if @grid.is_crossed(answer.place, answer.yam) { fail Refusal.crossed_out(answer) }
  @ending = if answer != @puzzle.stray() {
    :wrong(answer)
  } else if @puzzle.notebook.verdict(@heard()) == answer {
    :proved
  } else {
    :guessed
  }
}

pub fn Game.cross_out(edit self, patch: Patch) {
  // It's free, and a patch that's refused changes nothing.
  claim identical(self, Game { ..old self, grid: @grid })
  claim if fails { identical(self, old self) }
  claim if succeeds {
    every place: Place {
      every yam: Yam {
        @grid.is_crossed(place, yam)
          == ((old @grid).is_crossed(place, yam) or patch.covers(place, yam))
      }
    }
  }

  // It's refused just when it would leave some row with no plate.
  claim fails == any place in 1..=@notebook().load_height() {
    (old @grid).is_emptied_at(patch, @notebook(), place)
  }

  places = @grid.rows_emptied_by(patch, @puzzle.notebook)
  if not places.is_empty() { fail Refusal.empty_rows(places) }
  @grid.cross_out(patch)
}

pub fn Game.rub(edit self, patch: Patch) {
  claim identical(self, Game { ..old self, grid: @grid })
  claim every place: Place {
    every yam: Yam {
      @grid.is_crossed(place, yam)
        == ((old @grid).is_crossed(place, yam) and not patch.covers(place, yam))
    }
  }

  @grid.rub(patch)
}

pub fn Game.check_grid(self) -> Check {
  // It passes a grid just when no load that fits what she was told has a plate that's crossed out.
  claim (result is not :too_hasty(_)) == every load: Load {
    if fits_all(load, @puzzle.notebook, @heard()) {
      every index, yam in load { not @grid.is_crossed(index + 1, yam) }
    }
  }

  // It never passes a grid that crosses out the real load.
  claim if result is not :too_hasty(_) {
    every index, yam in @puzzle.load { not @grid.is_crossed(index + 1, yam) }
  }

  @grid.check(@notebook(), @heard())
}

// Returns the earliest turn whose clue would have been false of this load.
pub fn Game.first_objection(self, load: [Yam]) -> Size? {
  // It finds no fault with just those loads for which every clue would have been true.
  claim (result is none) == @heard().all(testimony => testimony.fits(load))

  claim if result is some(turn) {
    turn < @asked.size
      and not @heard()[turn].fits(load)
      and every earlier in 0..turn { @heard()[earlier].fits(load) }
  }

  // The real load is never turned away.
  claim if load == @puzzle.load { result is none }

  @heard().find_where(testimony => not testimony.fits(load))
}

pub fn Game.give_up(edit self) {
  require @ending is none

  @ending = :gave_up
}
