// Works out what follows from the notebook and the clues. Nothing here sees the real stack.
import ./clues { Clue, Place }
import ./yams { Yam }

// The porter set out with one yam from each trader on the waybill, and one from a suspect.
pub data Notebook { waybill: List<Yam>, suspects: List<Yam> }
  where suspects.all(yam => not waybill.has(yam))

// The yams that the porter set out with, from the bottom up.
pub type Load = List<Yam>

// Where the stray is, and whose.
pub data Answer { place: Place, yam: Yam }

// A clue is about the stack as it stood then, so it also counts the yams that had been added.
pub data Testimony { clue: Clue, on_top: List<Yam> }

pub fn Testimony.fits(self, load: [Yam]) -> Bool { @clue.is_true_of(load + @on_top) }

pub fn fitting(loads: [Load], heard: [Testimony]) -> List<Load> {
  loads.filter(load => heard.all(testimony => testimony.fits(load)))
}

pub fn Notebook.yams(self) -> List<Yam> { @waybill + @suspects }

pub spec fn Notebook.has_plate(self, yam: Yam) -> Bool { @waybill.has(yam) or @suspects.has(yam) }

pub fn Notebook.load_height(self) -> Size { @waybill.size + 1 }

// The numbers of the yams that she set out with, from the bottom up.
pub fn Notebook.places(self) -> List<Place> {
  claim every place: Place { result.has(place) == (place <= @load_height()) }

  List.filled_by(@load_height(), index => index + 1)
}

// A load has no yam twice, none from outside the notebook, and no two that are off the waybill.
pub spec fn Notebook.allows(self, load: [Yam]) -> Bool {
  load.size == @waybill.size + 1 and @allows_start(load)
}

spec fn Notebook.allows_start(self, yams: [Yam]) -> Bool {
  (every yam in yams { @waybill.has(yam) or @suspects.has(yam) }) and every i in 0..yams.size {
    every j in 0..i {
      yams[i] != yams[j] and (@waybill.has(yams[i]) or @waybill.has(yams[j]))
    }
  }
}

// The rule above, as the porter was promised it: one yam from each trader on the waybill, and one
// stray from a suspect.
pub proof fn allowed_loads_have_one_stray(notebook: Notebook, load: [Yam]) {
  require notebook.allows(load)
  claim load.count(yam => not notebook.waybill.has(yam)) == 1
  claim load.count(yam => notebook.suspects.has(yam)) == 1
  claim every listed in notebook.waybill { load.count(yam => yam == listed) == 1 }

  if load.find_where(yam => not notebook.waybill.has(yam)) is some(index) {
    pigeonhole(load.without(index), yam => yam, notebook.waybill)
  } else {
    pigeonhole(load, yam => yam, notebook.waybill)
  }
}

// The load fits the notebook and all the clues, so for all that the porter knows, it's on her head.
// This is the claims' own statement, so it doesn't use `fitting` or `possible_loads`.
pub spec fn fits_all(load: [Yam], notebook: Notebook, heard: [Testimony]) -> Bool {
  notebook.allows(load) and heard.all(testimony => testimony.fits(load))
}

pub fn Notebook.find_stray(self, load: [Yam]) -> Answer? {
  claim (result is none) == load.all(yam => @waybill.has(yam))
  claim if @allows(load) { result is not none } by { allowed_loads_have_one_stray(self, load) }
  claim if result is some(stray) {
    stray.place <= load.size
      and load[stray.place - 1] == stray.yam
      and not @waybill.has(stray.yam)
      and load[..stray.place - 1].all(yam => @waybill.has(yam))
  }

  index = try load.find_where(yam => not @waybill.has(yam))
  Answer { place: index + 1, yam: load[index] }
}

// Lists every load that the notebook allows and that fits all the testimony.
pub fn Notebook.possible_loads(self, heard: [Testimony] = []) -> List<Load> {
  claim every load: Load {
    if fits_all(load, self, heard) { result.has(load) }
  }

  claim every load in result { fits_all(load, self, heard) }

  fitting(@stackings(@load_height()), heard)
}

// Lists the ways to stack the lowest yams of a load.
fn Notebook.stackings(self, height: Size) -> List<Load> {
  claim every yams: Load {
    if yams.size == height and @allows_start(yams) { result.has(yams) }
  }

  claim every yams in result { yams.size == height and @allows_start(yams) }

  if height == 0 { return [[]] }
  shorter = @stackings(height - 1)
  taller = shorter.flat_map(below => @next_yams(below).map(yam => below + [yam]))
  prove every yams: Load {
    if yams.size == height and @allows_start(yams) { taller.has(yams) }
  } by {
    // Without its top yam, the stack is in the shorter list, and that yam may go next.
    spec below = yams[..height - 1]
    prove shorter.has(below)
    prove @next_yams(below).has(yams[height - 1])
    prove @next_yams(below).map(yam => below + [yam]).has(yams)
  }

  taller
}

fn Notebook.next_yams(self, below: [Yam]) -> List<Yam> {
  unused = @waybill.filter(yam => not below.has(yam))
  if below.all(yam => @waybill.has(yam)) { unused + @suspects } else { unused }
}

// Lists the plates that any of these loads has at this number, in the notebook's order.
pub fn Notebook.yams_at(self, loads: [Load], place: Place) -> List<Yam> {
  @yams().filter(yam => loads.any(load => load[place - 1] == yam))
}

// Returns the answer that all of these loads agree on, if there is one.
pub fn Notebook.agreed_answer(self, loads: [Load]) -> Answer? {
  answer = try @find_stray(try loads.first())
  if loads.all(load => @find_stray(load) == answer) { answer } else { none }
}

// Returns the answer that the testimony proves, if it proves one.
pub fn Notebook.verdict(self, heard: [Testimony]) -> Answer? {
  // No load that fits the testimony has any other stray.
  claim if result is some(answer) {
    every load: Load {
      if fits_all(load, self, heard) { @find_stray(load) == answer }
    }
  }

  // Without a verdict, whichever load fits, another that fits has a different stray.
  claim if result is none {
    every load: Load {
      if fits_all(load, self, heard) {
        any other: Load {
          fits_all(other, self, heard) and @find_stray(other) != @find_stray(load)
        }
      }
    }
  }

  @agreed_answer(@possible_loads(heard))
}
