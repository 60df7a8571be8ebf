// The puzzles that several test files play.
import ../dealer
import ../deduction { Notebook }
import ../puzzles { Puzzle, Stall }
import ../yams { Yam }

pub const esi = Stall { keeper: :esi, look: :bottom(:bristled), gift: :baffour, weight: 2 }
pub const yaw = Stall { keeper: :yaw, look: :place(3, :earth), gift: :baffour, weight: 3 }
pub const tetteh = Stall { keeper: :tetteh, look: :count(:bristled), gift: :lariba, weight: 3 }
pub const vida = Stall { keeper: :vida, look: :highest(:forked), gift: :lariba, weight: 5 }

// A puzzle that's small enough to solve by hand. From the bottom up, the load is Baffour's (blunt,
// smooth, muddy), Lariba's (forked, smooth, muddy) and the stray, Akosua's (forked, bristled, red).
// Only Yaw and Teacher Tetteh together prove the answer, and they use up the whole allowance.
pub fn puzzle() -> Puzzle {
  Puzzle {
    notebook: Notebook { waybill: [:baffour, :lariba], suspects: [:akosua, :kwame] },
    load: [:baffour, :lariba, :akosua],
    stalls: [esi, yaw, tetteh, vida],
    allowance: 6,
  }
}

// The waybill is C, F, H and M, the suspects are A, B and G, and the load is H-M-A-C-F from the
// bottom up. Vida, Tetteh, Kojo and Pokua prove it.
pub const day_12 = dealer.deal(:usual, 12)

// Day 12's grid, with nothing crossed out.
pub const whole_grid = """
  5  C F H M  A B G
  4  C F H M  A B G
  3  C F H M  A B G
  2  C F H M  A B G
  1  C F H M  A B G
  """

// The letters run from the bottom up, as in "J-K-B-H".
pub fn stack(letters: Str) -> List<Yam> {
  letters.split('-').map(letter => {
    Yam.all.first_where(yam => yam.letter() == letter) else panic("no plate {letter}")
  })
}

// A market that the owner worked out by hand, around any load of B, H, J and one suspect.
pub fn worked_puzzle(load: Str) -> Puzzle {
  Puzzle {
    notebook: Notebook { waybill: stack("B-H-J"), suspects: stack("G-K-M") },
    load: stack(load),
    stalls: [
      Stall { keeper: :pokua, look: :touching(:muddy, :forked), gift: :joojo, weight: 2 },
      Stall { keeper: :vida, look: :highest(:forked), gift: :baffour, weight: 4 },
      Stall { keeper: :serwaa, look: :beneath(:muddy, :forked), gift: :baffour, weight: 4 },
      Stall { keeper: :kojo, look: :low_count(:bristled), gift: :hawa, weight: 2 },
    ],
    allowance: 12,
  }
}
