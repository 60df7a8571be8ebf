import ./helpers/playing { after, reply }
import ./helpers/printed { paragraphs, unwrapped }
import ./helpers/samples { day_12, esi, puzzle, tetteh, yaw }

test "a proof is explained with the player's own clues, the most telling first" {
  expect explain(puzzle(), [tetteh, yaw]) == """
    Your clues were enough.

    1. Yaw, with L on top: "Number 3 is red."
       Numbers 1 and 2 can only be B or L. Number 3 can only be A or K. The stray
       is A or K, at 3. That leaves 4 of 12 ways to stack the load, from the
       bottom up: B-L-A, B-L-K, L-B-A or L-B-K.

    2. Tetteh: "Exactly 1 in the whole stack is bristled."
       Number 3 must be A. The stray is A, at 3. That leaves 2 of 4 ways to stack
       the load, from the bottom up: B-L-A or L-B-A.

    So the stray is number 3, and it's Akosua's.
    """
}

test "a clue that the proof doesn't need is left out" {
  expect not explain(Puzzle { ..puzzle(), allowance: 8 }, [esi, yaw, tetteh]).contains("Esi")
}

test "a player who stopped short is told what else was in reach" {
  told = unwrapped(explain(puzzle(), [yaw]))
  expect told.starts_with(
    "Your clues allowed A at 3 or K at 3. You could still have afforded Tetteh,"
  )
}

test "a player who spent her neck badly is shown a route from the start" {
  told = unwrapped(explain(puzzle(), [esi]))
  expect told.contains("Going to just Yaw, then Tetteh would have settled it, for 6 kg.")
}

test "a wrong call is traced to the clue that ruled it out" {
  called = Answer { place: 3, yam: :kwame }
  expect judge_wrong_call(puzzle(), [yaw, tetteh], called).contains("once Teacher Tetteh had")
  expect judge_wrong_call(puzzle(), [tetteh, yaw], called).contains("once Teacher Tetteh had")
  expect judge_wrong_call(puzzle(), [yaw], called).starts_with("Your call fit")
}

// With Kwame's at the bottom, either of these could be Lariba's forked one, but not both.
test "two clues can rule out a call that fits each of them" {
  second = Stall { ..yaw, look: :place(2, :toe) }
  third = Stall { ..tetteh, look: :place(3, :toe) }
  market = Puzzle { ..puzzle(), stalls: [second, third] }
  called = Answer { place: 1, yam: :kwame }
  expect judge_wrong_call(market, [each(second, third)], called).starts_with("Your call fit")
  expect judge_wrong_call(market, [second, third], called).contains("once Teacher Tetteh had")
  expect judge_wrong_call(market, [third, second], called).contains("once Yaw had")
}

test "a player who asked nobody is shown the shortest route, with its most telling clue first" {
  parts = paragraphs(reply(after(day_12, []), "quit"))
  [_, _, preface, first, second, third, _] = parts else panic("not three steps")
  expect preface == unwrapped("""
    THE REASONING
    Your clues allowed 15 different answers. Going to just Esi, then Kojo, then Pokua would have
    settled it, for 7 kg.
    """)
  expect first.starts_with("1. Kojo") and first.contains("leaves 12 of 360 ways to stack the load")
  expect second.starts_with("2. Pokua") and second.contains("leaves 3 of 12 ways to stack the load")
  expect third.starts_with("3. Esi") and third.contains("leaves 2 of 3 ways to stack the load")
}
