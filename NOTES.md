# Notes

## Open questions about the spec
- **What does it take to name the stray?** The spec doesn't say. Here you give both its place in the
  stack and whose it is, and you get one call.
- **Which point are you warned before?** It's read as the load exceeding what you can carry. You
  aren't warned that a question you can afford will leave too little neck for a proof, because
  choosing whom to ask is the game.
- **Must good play always find the proof?** It's read as a proof existing for the real load. A
  player who can't see the load may need luck or a hint to pick its questions.
- **When does the lorry leave?** There's no clock. It leaves when you call, drop the load or quit.
- **May a hint look at the stack?** The spec has no hints. This one picks its advice by what the
  stallholders would really say, so it can differ between two loads that fit the same clues. It
  never names a yam or a place, but it's the one thing besides the clues that depends on the hidden
  stack.

## Rules that must always hold
1. Everyone tells the truth about the stack as it stands when they look.
2. Exactly one yam is the stray, however many more I'm handed.
3. In every load, some choice of questions proves which yam it is without overloading me.
4. Every clue adds one yam, and I never drop the load without being warned first.
5. I win if I name the stray, and only then. The game calls it proved only if no other answer fits
   what I was told.
6. The stack stays hidden until the end, and every ending shows it, with reasoning that's sound.
7. A clue says all that its answer gives away: its words fit just those stacks of which that
   stallholder would have said it.
8. Every number is as likely to hold the stray as any other, and every suspect as likely to own it,
   in no order that I could learn from the day's number.

## Other rules that a player would notice
- A yam that you're handed comes from a trader on the waybill, and you see its plate and weight.
- Serwaa's "A muddy one lies just above a forked one, never two" also says that no muddy one,
  anywhere in the stack, lies just above two forked ones.
- The number that Yaw looks at is no likelier than any other to hold the stray.
- Each stallholder helps once. Asking again, or a mistyped line, costs nothing.
- A call can give the plate as `A`, `[A]`, `Akosua` or `Akosua's`, before or after the number.
- A call that can't be right (a waybill plate, or the number of a yam that you were handed) is
  refused, and doesn't use up your one call.
- A question that would overload you is refused with a warning. Only `insist` then drops the load,
  and any other question withdraws the offer.
- The yam that brings the load down earns no clue, and isn't in the stack that the ending shows.
- The right number with the wrong owner loses, but the stray is out, and the scene closes with
  "RIGHT YAM, WRONG OWNER." A wrong number leaves the load unsorted, whoever is named.
- A right call that the clues didn't prove still wins, but the ending says that it was luck.
- Whoever you ask first, a proof is still in reach. Later choices can lose it, and `hint` says so.
- No proof takes fewer than three questions, or two on the easy level.
- You can never afford to ask everyone.
- Hints are free.
- The end of the input counts as `quit`. Every ending exits with 0, and a wrong option or unreadable
  input with 2.
