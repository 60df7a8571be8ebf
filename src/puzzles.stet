// One day's puzzle, and the search for questions that prove its answer.
import ./clues { Look }
import ./deduction { Answer, Load, Notebook, Testimony }
import ./keepers { Keeper }
import ./yams { Yam }

pub type Kilos = Int where 1 <= it <= 100

// Whoever is asked tells what they see, and then hands over a yam, which goes on top.
pub data Stall { keeper: Keeper, look: Look, gift: Yam, weight: Kilos }

// `allowance` is how much the porter can carry on top of the load that she set out with.
pub data Puzzle { notebook: Notebook, load: Load, stalls: List<Stall>, allowance: Kilos }

pub fn gifts(asked: [Stall]) -> List<Yam> { asked.map(stall => stall.gift) }

pub fn weight(asked: [Stall]) -> Int { asked.sum(stall => stall.weight) }

// The load is one that the notebook allows, and no gift could be taken for a stray.
pub spec fn Puzzle.is_well_formed(self) -> Bool {
  @notebook.allows(@load) and every stall in @stalls { @notebook.waybill.has(stall.gift) }
}

pub fn Puzzle.stray(self) -> Answer {
  @notebook.find_stray(@load) else panic("every load is dealt with a stray")
}

pub fn Puzzle.can_afford(self, asked: [Stall], next: Stall) -> Bool {
  weight(asked) + next.weight <= @allowance
}

pub fn Puzzle.unasked(self, asked: [Stall]) -> List<Stall> {
  @stalls.filter(stall => not asked.has(stall))
}

pub fn Puzzle.affordable(self, asked: [Stall]) -> List<Stall> {
  @unasked(asked).filter(stall => @can_afford(asked, stall))
}

// Returns what `next` says, if the porter has already been to the stalls in `asked`.
pub fn Puzzle.testimony(self, asked: [Stall], next: Stall) -> Testimony {
  on_top = gifts(asked)
  Testimony { clue: next.look.glimpse(@load + on_top), on_top }
}

pub fn Puzzle.heard(self, asked: [Stall]) -> List<Testimony> {
  // There's one clue for each stall, and it's true of the load with the earlier stalls' yams on
  // top.
  claim result.size == asked.size
  claim every turn, testimony in result {
    testimony.on_top == gifts(asked[..turn]) and testimony.fits(@load)
  }

  List.filled_by(asked.size, turn => @testimony(asked[..turn], asked[turn]))
}

// Whether going to these stalls, once each and within the allowance, proves the real answer.
pub fn Puzzle.is_proved_by(self, route: [Stall]) -> Bool {
  route.all(stall => @stalls.has(stall) and route.count(other => other == stall) == 1)
    and weight(route) <= @allowance
    and @notebook.verdict(@heard(route)) == @stray()
}

// Returns the fewest further stalls that the porter can afford and that complete a proof.
pub fn Puzzle.shortest_route(self, asked: [Stall] = []) -> List<Stall>? {
  loads = @notebook.possible_loads(@heard(asked))
  for questions in 0..=@unasked(asked).size {
    if @route_within(questions, asked, loads) is some(route) { return route }
  }

  none
}

// `loads` are those that fit what the stalls in `asked` have said.
fn Puzzle.route_within(self, questions: Size, asked: [Stall], loads: [Load]) -> List<Stall>? {
  if @notebook.agreed_answer(loads) is not none { return [] }
  if questions == 0 { return none }
  for stall in @affordable(asked) {
    fitting = deduction.fitting(loads, [@testimony(asked, stall)])

    // A question that rules nothing out could still help, since its yam changes what others see.
    if @route_within(questions - 1, asked + [stall], fitting) is some(rest) {
      return [stall] + rest
    }
  }

  none
}
