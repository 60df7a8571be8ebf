# The Yam Overhead

A deduction game for the terminal. You are the best head porter in Kumasi, one yam in your load is
somebody else's, and you can't see the top of your own head. Stallholders will tell you what they
glimpse, but each one who helps puts another yam on top, and your neck has a limit.

## Playing
Build it with `stet build`, and then:

    tmp/main                          # a new load
    tmp/main --level easy --day 1     # the same load every time

The levels `easy`, `usual` and `hard` start you with four, five and six yams.

| Type | To |
|-|-|
| `ask esi` | hear what Esi sees, and take her yam |
| `name 1 A` | call the stray: number 1 from the bottom, plate A. You get one call |
| `look`, `notebook` | see the stack and the clues again, or the plates |
| `hint` | learn whom to ask next, or that you've heard enough |
| `help`, `quit` | read the rules, or give up and see the answer |

You're shown what each stallholder looks for, and what their yam weighs, before you ask. They see
the yams that you've already been handed, so the order matters.

## What's proved, checked and tested
The proofs are about clues as data. They share with the game its test of whether a clue is true of a
stack. That this test and the clue's English mean the same is only tested, against a separate model.

**Proved,** for every level and day:
- You set out with one yam from each trader on the waybill, and one from a suspect. Exactly one yam
  in the stack is off the waybill, however many you're handed.
- Each clue is true of the stack as it stood when it was given, and answers that stall's question.
  That the list of stalls words the question rightly is only tested.
- A question adds exactly one yam if it's new and you can afford it, and otherwise adds none. You
  never carry more than your limit.
- The load only falls under a yam that was first refused as too heavy. That the warning is printed
  is only tested.
- A call wins exactly when it gives the stray's place and owner. It counts as proved exactly when no
  load that fits the notebook and your clues has another answer.
- A hint is right about whether you've heard enough, and whether a proof is still in reach. If it
  names a stallholder, you can ask them and still afford a proof.
- Until the ending, the opening and the replies to commands depend on the load only through the
  clues, except for a hint's advice. That the refusal of a mistyped line gives nothing away is only
  tested.
- In the ending's reasoning, each step takes a clue from the route that it explains, and keeps just
  the loads that fit the clues taken so far. What it finds about a place holds of all of those, and
  the last step leaves one answer. A wrong call is traced to the first clue that, with those before
  it, ruled it out, if any did. The choice of route and the printed words are only tested.

**Checked on every deal,** by a search that's proved to find the shortest proof if there is one:
whoever you ask first, some choice of questions proves the answer within your limit, and no proof
takes fewer than three questions, or two on the easy level. It's also checked that you can't afford
to ask everyone. It's proved that a puzzle which falls short is never dealt. That a deal finishes is
only tested. The slowest of 6,000 hard ones took about a second.

**Only tested:** reading commands and acting on the right one, the wording of every screen, hint and
ending, the revealed stack, the exit codes, and that the game doesn't crash. A referee who reads
only the printed lines, and tries every load, judges drawn games on all three levels, ended by a
call, a drop or a quit. It checks each reply to a question, each row of the revealed stack, and that
each finding in the reasoning follows from the clues quoted up to there.
