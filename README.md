# The Yam Overhead

A deduction game for the terminal. You are the best head porter in Kumasi, one yam in your load is
somebody else's, and you can't see the top of your own head. Stallholders will tell you what they
glimpse, but each one who helps puts another yam on top, and your neck has a limit.

## Playing
Build it with `stet build`, and then:

    tmp/main                          # a new load
    tmp/main --level easy --day 1     # the same load every time

The levels `easy`, `usual` and `hard` start you with four, five and six yams.

| Type | To |
|-|-|
| `ask esi` | hear what Esi sees, and take her yam |
| `name 1 A` | call the stray: number 1 from the bottom, plate A. You get one call |
| `look`, `notebook` | see the stack and the clues again, or the plates |
| `hint` | learn whom to ask next, or that you've heard enough |
| `help`, `quit` | read the rules, or give up and see the answer |

You're shown what each stallholder looks for, and what their yam weighs, before you ask. They see
the yams that you've already been handed, so the order matters.

## What's proved, checked and tested
**Proved,** for every puzzle:
- Each clue is true of the stack as it stood when it was given. That its English says the same is
  only tested.
- A question adds exactly one yam if it's new and you can afford it, and otherwise adds none. You
  never carry more than your limit.
- The load only falls under a yam that was first refused as too heavy. That the warning is printed
  is only tested.
- A call wins exactly when it gives the place and owner of the load's first yam that isn't on the
  waybill. That there's just one such yam is only tested.
- If the game calls your answer proved, no load that fits the notebook and your clues has another.

**Checked on every deal:** some choice of questions proves the answer within your limit. That a deal
finishes is only tested. The slowest of 1,000 hard ones took about a second.

**Only tested:** reading commands, the screens, the hints, the ending's reasoning, and that a right
call is always credited as proved when it is. A referee who reads only the printed lines, and tries
every load, judges whole games.
