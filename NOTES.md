# Notes

## Open questions about the spec
None.

## Rules that must always hold
1. Everyone tells the truth about the stack as it stands when they look.
2. Exactly one yam is the stray, however many more I'm handed.
3. In every load, some choice of questions proves which yam it is without overloading me, even
   with a sore neck.
4. Every clue adds one yam, and I never drop the load without being warned first.
5. I win if I name the stray, and only then. The game calls it proved only if no other answer fits
   what I was told. A call that my grid has crossed out, right or wrong, waits until I rub that out.
6. The stack stays hidden until the end, and every ending shows it, with reasoning that's sound.
7. A clue says all that its answer gives away: its words fit just those stacks of which that
   stallholder would have said it.
8. Over the days, every number is as likely to hold the stray as any other, and every suspect as
   likely to own it, in no order that I could learn from the day's number.
9. `pencil`, `rub`, `check` and `suppose` tell me nothing beyond my notebook and clues. Their
   replies would be the same for any load that fits those.
10. `check` says "All sound" just when every crossing is sound, so it never passes a grid that
    crosses out the real load. A crossing is sound if no load that fits the notebook and the clues
    so far has that plate at that number.
11. I never carry more than my sore neck can, and I'm warned before I would.
12. Without `--sore`, nothing that a game prints is affected by that option.
13. The game never acts on a line after dropping a `.`, `!` or `?` from ahead of one of its words. A
    refused line changes nothing.
14. Without `--day`, the game starts from any of days 1 to 99,999, each as likely as the rest.

## Other rules that a player would notice
- A yam that you're handed comes from a trader on the waybill, and you see its plate and weight.
- Serwaa's "A muddy one lies just above a forked one, never two" also says that no muddy one,
  anywhere in the stack, lies just above two forked ones.
- The number that Yaw looks at is no likelier than any other to hold the stray.
- A day's plates and stalls lean toward its owner and its number, and README.md gives the figures.
  A market has to prove its own stray, and one that would serve all three suspects is too rare to
  deal quickly. The lean helps a guess, and never counts as proof.
- Each stallholder helps once. Asking again, or a mistyped line, costs nothing.
- A `.`, `!` or `?` ahead of a word is refused before any other mistake in the line. Like any slip,
  it leaves an offer to `insist` standing.
- A line with no word, such as `?` or `...`, does a `look`.
- You get one call, and it gives both the stray's number and its owner.
- A call can give the plate as `A`, `[A]`, `Akosua` or `Akosua's`, before or after the number.
- Wherever a plate is given, a curly apostrophe (U+2019) counts as a straight one.
- A call that can't be right (a waybill plate, or the number of a yam that you were handed) is
  refused, and doesn't use up your one call.
- A call that the grid has crossed out is refused in the same words whether it's right or wrong, and
  doesn't use up your call. Otherwise hints, verdicts and the reasoning ignore the grid.
- A question that would overload you is refused with a warning. Only `insist` then drops the load,
  and any other question withdraws the offer.
- The promised warning is about overload. You aren't warned that a question you can afford will put
  the proof out of reach.
- The yam that brings the load down earns no clue, and isn't in the stack that the ending shows.
- The right number with the wrong owner loses, but the stray is out, and the scene closes with
  "RIGHT YAM, WRONG OWNER." A wrong number leaves the load unsorted, whoever is named.
- A right call that the clues didn't prove still wins, but the ending says that it was luck.
- On a sore day, the first question may lose the proof. On any other, it's still in reach whoever
  you ask first. Later choices can lose it, and `hint` says so.
- A proof exists for the real load, though finding it may take luck or a hint.
- No proof takes fewer than three questions, or two on the easy level.
- You can never afford to ask everyone.
- No example in the help or README.md gives away the load or the stray of a day that README.md
  suggests.
- Hints are free. A hint may choose its advice from the real stack, but names no yam or place.
- `pencil`, `rub`, `check` and `suppose` add no yam, and leave an offer to `insist` standing. So
  does a refused call.
- A bad line is refused whole, says what's wrong, and changes nothing. The grid has no row for a yam
  that you were handed.
- In `pencil` and `rub`, the numbers come before the plates, and `all` stands alone. A number or a
  plate that's given twice counts once.
- A field mark that no plate in the notebook shows stands for no plates.
- Nothing is crossed out unasked. A line that would leave any row empty is refused, and names those
  rows.
- While anything is crossed out, the grid appears in `look` and after each clue. `notebook` shows
  just the plates.
- `check` names no plate, and only says where there's more to cross out once all is sound.
- `suppose` takes plates as a call does, and judges each clue with the yams that were on top then.
  It quotes just the earliest clue that the load breaks, and neither reads nor changes the grid.
- If the final grid crosses out yams that were really there, every ending gives their numbers, just
  below the stack.
- A named day that `--sore` would leave with no proof is refused, as `--level easy --day 7 --sore 6`
  is, since a dare has to mean the kilos that it says.
- Whether a named day takes a `--sore` may hint at its stray, since some strays take more kilos to
  prove.
- With `--sore` and no `--day`, the game chooses a day that can be proved with all those kilos off,
  and that choice favors no number or suspect. If the day that it starts from can't be, it goes on
  to a later one, which may be past 99,999.
- A sore neck has the same reports, from "no complaints" on, spread over the lower limit.
- The lorry has no clock. It leaves when you call, drop the load or quit.
- A deal takes no more than a few seconds, even on the hard level.
- The end of the input counts as `quit`. Every ending exits with 0, and a wrong option or unreadable
  input with 2.
