import ./helpers/samples

const notebook = samples.puzzle().notebook

fn heard(clues: [Clue]) -> List<Testimony> { clues.map(clue => Testimony { clue, on_top: [] }) }

test "the possible loads are those with each waybill yam and one suspect" {
  loads = notebook.possible_loads()
  expect loads.size == 12
  for bottom in Yam.all {
    for middle in Yam.all {
      for top in Yam.all {
        load: Load = [bottom, middle, top]
        has_suspect = load.has(:akosua) or load.has(:kwame)
        expect loads.has(load) == (load.has(:baffour) and load.has(:lariba) and has_suspect)
      }
    }
  }
}

test "a verdict needs both the place and the owner" {
  expect notebook.verdict([]) is none
  expect notebook.verdict(heard([:at(3, :red)])) is none
  expect notebook.verdict(heard([:count(:bristled, 1)])) is none
  expect notebook.verdict(heard([:at(3, :red), :count(:bristled, 1)]))
    == Answer { place: 3, yam: :akosua }
}

test "a verdict doesn't need the order of the other yams" {
  clues = heard([:above_two(:forked, :muddy)])
  expect notebook.possible_loads(clues).size == 2
  expect notebook.verdict(clues) == Answer { place: 3, yam: :akosua }
}

test "clues that contradict each other prove nothing" {
  expect notebook.verdict(heard([:at(1, :red), :not_at_bottom(:red)])) is none
}

test "a yam on top can explain a clue away" {
  testimony = Testimony { clue: :above_two(:forked, :muddy), on_top: [:lariba] }
  expect testimony.fits([:kwame, :baffour, :lariba])
  expect notebook.verdict([testimony]) is none
}
