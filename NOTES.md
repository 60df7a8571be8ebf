# Notes

## Open questions about the spec
None.

## Rules that must always hold
1. Everyone tells the truth about the stack as it stands when they look.
2. Exactly one yam is the stray, however many more I'm handed.
3. In every load, some choice of questions proves which yam it is without overloading me, even
   with a sore neck.
4. Every clue adds one yam. I never carry more than my neck can, sore or not, and I never drop the
   load without being warned first.
5. I win if I name the stray, and only then. The game calls it proved only if no other answer fits
   what I was told. A call that my grid has crossed out, right or wrong, waits until I rub that out.
6. The stack stays hidden until the end, so `pencil`, `rub`, `check` and `suppose` reply alike for
   any load that fits my notebook and clues.
7. Every ending shows the stack, with reasoning that's sound.
8. A clue says all that its answer gives away: its words fit just those stacks of which that
   stallholder would have said it.
9. Over the days, every number is as likely to hold the stray as any other, wherever Yaw looks, and
   every suspect as likely to own it, in no order that I could learn from the day's number. A day's
   plates and stalls do lean toward its stray, and README.md gives the figures.
10. Without `--day`, the game starts from any of days 1 to 99,999, each as likely as the rest.
11. `check` says "All sound" just when no load that fits my notebook and clues has a plate where
    I've crossed it out. So it never passes a grid that crosses out the real load.
12. The game never acts on a line after dropping a `.`, `!` or `?` from ahead of one of its words. A
    refused line changes nothing, except that a question that's too heavy makes the offer to
    `insist`, and a repeated one withdraws it.

## Other rules that a player would notice
- Serwaa's "A muddy one lies just above a forked one, never two" also says that no muddy one,
  anywhere in the stack, lies just above two forked ones.
- The offer to `insist` is for the latest warning. Any later question withdraws it, even a repeated
  one, and no other line does.
- The yam that brings the load down earns no clue, and isn't in the stack that the ending shows.
- A hint may choose its advice from the real stack, but names no yam or place.
- A bad line is told of just one mistake, and a `.`, `!` or `?` ahead of a word comes first.
- A line with no word, such as `?` or `...`, does a `look`.
- A plate can be given as `A`, `[A]`, `Akosua` or `Akosua's`, with a straight apostrophe or a curly
  one (U+2019). In a call, it can come before or after the number.
- A call that can't be right (a waybill plate, or the number of a yam that you were handed) is
  refused. So is one that's crossed out, in the same words whether it's right or wrong. Neither uses
  up your one call.
- The right number with the wrong owner loses, but the stray is out, and the scene closes with
  "RIGHT YAM, WRONG OWNER." A wrong number leaves the load unsorted, whoever is named.
- In `pencil` and `rub`, the numbers come before the plates, and `all` stands alone. A number or a
  plate that's given twice counts once, and a field mark that no plate shows stands for no plates.
- Hints, verdicts, `suppose` and the reasoning ignore the grid.
- `suppose` judges each clue with the yams that were on top when it was given.
- With `--sore` and no `--day`, the choice of day favors no number or suspect, and may go on to a
  day past 99,999.
- A sore neck has the same reports, from "no complaints" on, spread over the lower limit.
- A deal takes no more than a few seconds, even on the hard level.
- The end of the input counts as `quit`. Every ending exits with 0, and a wrong option or unreadable
  input with 2.
