import ./helpers/routes { is_proved_by }
import ./helpers/samples { esi, puzzle, tetteh, vida, yaw }

expect puzzle().stray() == Answer { place: 3, yam: :akosua }

test "a stallholder sees the yams of those asked before, but not their own" {
  expect puzzle().heard([vida])[0].clue == :highest(:forked, 3)
  expect puzzle().heard([tetteh, vida])[1].clue == :highest(:forked, 4)
}

test "a route may use the last kilo, but no more" {
  expect puzzle().shortest_route() == [yaw, tetteh]
  expect Puzzle { ..puzzle(), allowance: 5 }.shortest_route() is none
}

test "a route goes on from the stalls already asked" {
  expect puzzle().shortest_route([tetteh]) == [yaw]
  expect puzzle().shortest_route([tetteh, yaw]) == []
  expect puzzle().shortest_route([esi]) is none
}

test "the shortest route skips a stall that isn't needed" {
  expect Puzzle { ..puzzle(), allowance: 13 }.shortest_route() == [yaw, tetteh]
}

test "a proof can't fall short, overload her, or use a stall twice or one that isn't there" {
  roomy = Puzzle { ..puzzle(), allowance: 20 }
  expect is_proved_by(puzzle(), [tetteh, yaw])
  expect not is_proved_by(puzzle(), [yaw])
  expect not is_proved_by(puzzle(), [tetteh, yaw, esi])
  expect not is_proved_by(roomy, [tetteh, yaw, yaw])
  expect not is_proved_by(Puzzle { ..roomy, stalls: [yaw] }, [tetteh, yaw])
}
