// Works out what follows from the notebook and the clues. Nothing here sees the real stack.
import ./clues { Clue, Place }
import ./yams { Yam }

// The porter set out with one yam from each trader on the waybill, and one from a suspect.
pub data Notebook { waybill: List<Yam>, suspects: List<Yam> }

// The yams that the porter set out with, from the bottom up.
pub type Load = List<Yam>

// Where the stray is, and whose.
pub data Answer { place: Place, yam: Yam }

// A clue is about the stack as it stood then, so it also counts the yams that had been added.
pub data Testimony { clue: Clue, on_top: List<Yam> }

pub fn Testimony.fits(self, load: [Yam]) -> Bool { @clue.is_true_of(load + @on_top) }

pub fn fitting(loads: [Load], heard: [Testimony]) -> List<Load> {
  loads.filter(load => heard.all(testimony => testimony.fits(load)))
}

pub fn Notebook.yams(self) -> List<Yam> { @waybill + @suspects }

pub fn Notebook.load_height(self) -> Size { @waybill.size + 1 }

pub fn Notebook.find_stray(self, load: [Yam]) -> Answer? {
  index = try load.find_where(yam => not @waybill.has(yam))
  Answer { place: index + 1, yam: load[index] }
}

// Lists every load that the notebook allows and that fits all the testimony.
pub fn Notebook.possible_loads(self, heard: [Testimony] = []) -> List<Load> {
  fitting(@stackings(@load_height()), heard)
}

// Lists the ways to stack the lowest yams of a load.
fn Notebook.stackings(self, height: Size) -> List<Load> {
  if height == 0 { return [[]] }
  @stackings(height - 1).flat_map(below => @next_yams(below).map(yam => below + [yam]))
}

fn Notebook.next_yams(self, below: [Yam]) -> List<Yam> {
  unused = @waybill.filter(yam => not below.has(yam))
  if below.all(yam => @waybill.has(yam)) { unused + @suspects } else { unused }
}

// Returns the answer that all of these loads agree on, if there is one.
pub fn Notebook.agreed_answer(self, loads: [Load]) -> Answer? {
  answer = try @find_stray(try loads.first())
  if loads.all(load => @find_stray(load) == answer) { answer } else { none }
}

// Returns the answer that the testimony proves, if it proves one.
pub fn Notebook.verdict(self, heard: [Testimony]) -> Answer? {
  @agreed_answer(@possible_loads(heard))
}
