// A puzzle that's small enough to solve by hand. From the bottom up, the load is Baffour's (blunt,
// smooth, muddy), Lariba's (forked, smooth, muddy) and the stray, Akosua's (forked, bristled, red).
import ./deduction { Notebook }
import ./puzzles { Puzzle, Stall }

pub const esi = Stall { keeper: :esi, look: :bottom(:bristled), gift: :baffour, weight: 2 }
pub const yaw = Stall { keeper: :yaw, look: :place(3, :earth), gift: :baffour, weight: 3 }
pub const tetteh = Stall { keeper: :tetteh, look: :count(:bristled), gift: :lariba, weight: 3 }
pub const vida = Stall { keeper: :vida, look: :highest(:forked), gift: :lariba, weight: 5 }

// Only Yaw and Teacher Tetteh together prove the answer, and they use up the whole allowance.
pub fn puzzle() -> Puzzle {
  Puzzle {
    notebook: Notebook { waybill: [:baffour, :lariba], suspects: [:akosua, :kwame] },
    load: [:baffour, :lariba, :akosua],
    stalls: [esi, yaw, tetteh, vida],
    allowance: 6,
  }
}
