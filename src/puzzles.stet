// One day's puzzle, and the search for questions that prove its answer.
import ./clues { Look }
import ./deduction { Answer, Load, Notebook, Testimony }
import ./keepers { Keeper }
import ./yams { Yam }

pub type Kilos = Int where 1 <= it <= 100

// The kilos that a sore neck takes off what the porter can carry.
pub type Soreness = Int where 1 <= it <= 6

// Whoever is asked tells what they see, and then hands over a yam, which goes on top.
pub data Stall { keeper: Keeper, look: Look, gift: Yam, weight: Kilos }

// `allowance` is how much the porter can carry on top of the load that she set out with.
pub data Puzzle { notebook: Notebook, load: Load, stalls: List<Stall>, allowance: Kilos }

pub fn gifts(asked: [Stall]) -> List<Yam> { asked.map(stall => stall.gift) }

pub fn weight(asked: [Stall]) -> Int { asked.sum(stall => stall.weight) }

// The load is one that the notebook allows, and no gift could be taken for a stray.
pub spec fn Puzzle.is_well_formed(self) -> Bool {
  @notebook.allows(@load) and every stall in @stalls { @notebook.waybill.has(stall.gift) }
}

pub fn Puzzle.stray(self) -> Answer {
  @notebook.find_stray(@load) else panic("every load is dealt with a stray")
}

pub fn Puzzle.can_afford(self, asked: [Stall], next: Stall) -> Bool {
  weight(asked) + next.weight <= @allowance
}

pub fn Puzzle.unasked(self, asked: [Stall]) -> List<Stall> {
  @stalls.filter(stall => not asked.has(stall))
}

pub fn Puzzle.affordable(self, asked: [Stall]) -> List<Stall> {
  @unasked(asked).filter(stall => @can_afford(asked, stall))
}

// Returns what `next` says, if the porter has already been to the stalls in `asked`.
pub fn Puzzle.testimony(self, asked: [Stall], next: Stall) -> Testimony {
  on_top = gifts(asked)
  Testimony { clue: next.look.glimpse(@load + on_top), on_top }
}

pub fn Puzzle.heard(self, asked: [Stall]) -> List<Testimony> {
  // There's one clue for each stall, and it's true of the load with the earlier stalls' yams on
  // top.
  claim result.size == asked.size
  claim every turn, testimony in result {
    testimony.on_top == gifts(asked[..turn]) and testimony.fits(@load)
  }

  claim every turn, testimony in result { testimony.clue.answers(asked[turn].look) }

  List.filled_by(asked.size, turn => @testimony(asked[..turn], asked[turn]))
}

// She can go to these stalls: they're in the market, none comes twice, and she can carry their
// yams.
pub spec fn Puzzle.can_walk(self, route: [Stall]) -> Bool {
  (every stall in route { @stalls.has(stall) })
    and route.all_distinct(stall => stall)
    and route.sum(stall => stall.weight) <= @allowance
}

// For all that she's told on this route, the load on her head could be this one.
pub spec fn Puzzle.leaves_open(self, route: [Stall], load: Load) -> Bool {
  @notebook.allows(load)
    and every turn in 0..route.size { @testimony(route[..turn], route[turn]).fits(load) }
}

// She can walk this route, and then every load that's left open has the real stray.
pub spec fn Puzzle.is_proof(self, route: [Stall]) -> Bool {
  @can_walk(route) and every load: Load {
    if @leaves_open(route, load) { @notebook.find_stray(load) == @notebook.find_stray(@load) }
  }
}

pub spec fn Puzzle.has_proof(self) -> Bool {
  any route: List<Stall> { @is_proof(route) }
}

// Returns the fewest further stalls that the porter can afford and that complete a proof.
pub fn Puzzle.shortest_route(self, asked: [Stall] = []) -> List<Stall>? {
  proved require @is_well_formed() and @can_walk(asked)
  claim if result is some(rest) { @is_proof(asked + rest) }
  claim every route: List<Stall> {
    if asked.is_prefix_of(route) and @is_proof(route) {
      result is some(rest) and asked.size + rest.size <= route.size
    }
  }

  loads = @notebook.possible_loads(@heard(asked))
  for questions in 0..=@unasked(asked).size {
    if @route_within(questions, asked, loads) is some(route) { return route }
  }

  // No route is longer than that, since it can't come to a stall twice.
  prove every route: List<Stall> {
    if asked.is_prefix_of(route) and @can_walk(route) {
      route.size <= asked.size + @unasked(asked).size
    }
  } by {
    pigeonhole(route[asked.size..], stall => stall, @unasked(asked))
  }

  none
}

// `loads` are those that fit what the stalls in `asked` have said.
fn Puzzle.route_within(self, questions: Size, asked: [Stall], loads: [Load]) -> List<Stall>? {
  proved require @can_walk(asked) and loads.has(@load)
  proved require every load: Load { loads.has(load) == @leaves_open(asked, load) }
  claim if result is some(rest) { rest.size <= questions and @is_proof(asked + rest) }
  claim if result is none {
    every route: List<Stall> {
      if asked.is_prefix_of(route) and route.size <= asked.size + questions { not @is_proof(route) }
    }
  }

  if @notebook.agreed_answer(loads) is not none { return [] }
  prove any load in loads { @notebook.find_stray(load) != @notebook.find_stray(@load) }
  prove not @is_proof(asked)
  prove every route: List<Stall> {
    if asked.is_prefix_of(route) and route.size == asked.size { identical(route, asked) }
  }

  if questions == 0 { return none }
  choices = @affordable(asked)
  for tried, stall in choices {
    invariant every route: List<Stall> {
      if asked.is_prefix_of(route)
          and asked.size < route.size <= asked.size + questions
          and choices[..tried].has(route[asked.size]) {
        not @is_proof(route)
      }
    }

    fitting = deduction.fitting(loads, [@testimony(asked, stall)])

    // A question that rules nothing out could still help, since its yam changes what others see.
    if @route_within(questions - 1, asked + [stall], fitting) is some(rest) {
      return [stall] + rest
    }

    prove every route: List<Stall> {
      if asked.is_prefix_of(route) and asked.size < route.size and route[asked.size] == stall {
        (asked + [stall]).is_prefix_of(route)
      }
    }
  }

  prove every route: List<Stall> {
    if asked.is_prefix_of(route) and asked.size < route.size and @can_walk(route) {
      choices.has(route[asked.size])
    }
  }

  none
}
