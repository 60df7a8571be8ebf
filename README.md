# The Yam Overhead

This is a deduction puzzle for one player, in the terminal. You are the best head porter in Kumasi,
one yam in your load is somebody else's, and you can't see the top of your own head. Stallholders
will tell you what they glimpse, but each one who helps puts another yam on top, and your neck has a
limit. So you have to choose the few questions that will prove which yam it is, and then name it to
the mate of the lorry that's waiting for your load.

## How to play
Build the game with `stet build`, and start it in one of these ways:

    tmp/main                          # a new load
    tmp/main --level easy --day 1     # the same load every time
    tmp/main --day 12 --sore 3        # that day's load, with 3 kg less to spare

The levels `easy`, `usual` and `hard` start you with four, five and six yams, which are numbered
from the bottom. A day is just the number of a puzzle. The game's last line gives the options that
deal the same one again, so you can pass it to a friend.

Your notebook has a **plate** for each trader, which is a drawing of their yam with a letter and
three **field marks**: its toe, its shoulder and its earth. The **waybill** lists the traders whose
yams you're meant to be carrying, and you have one of each, in an order that you don't know. You
also have one yam from one of three other traders, the **suspects**. That yam is the **stray**, and
you win by giving its number and its owner.

| Type | To |
|-|-|
| `ask esi` | hear what Esi sees, and take her yam |
| `name 1 L` | call the stray: number 1 from the bottom, plate L. You get one call |
| `look`, `notebook` | see the stack and the clues again, or the plates |
| `hint` | learn whom to ask next, that you've heard enough, or that no proof is in reach |
| `insist` | take a yam that you've just been warned is too heavy, and drop the load |
| `help`, `quit` | read the rules, or give up and see the answer |

There are eight stallholders, who all tell the truth, and each helps once. Before you ask, you're
shown what each one looks for and what their yam weighs. That yam is always from a trader on the
waybill, so it's never the stray. Later stallholders see it too, so the order of your questions
matters. A question that would overload you is refused with a warning, and the load only falls if
you then `insist`. Hints, the pencil, a repeated question and a mistyped line all cost nothing, and
there's no clock.

Some choice of questions always proves the stray, but you can spend your neck on the wrong ones, and
you aren't warned of that unless you take a hint. A right call that your clues didn't prove still
wins, though the ending says that it was luck. Every ending shows the stack and the reasoning.

Spaces, tabs and commas separate words. A `.`, `!` or `?` is ignored if no word follows it.
Otherwise the line is refused.

### An example
You type what follows each `>`, and `...` stands for lines that are left out here.

    $ tmp/main --level easy --day 1
    ...
     4     (  ?  )                      WAYBILL
     3     (  ?  )                      [E] Efua     forked, bristled, muddy
     2     (  ?  )                      [F] Fuseini  blunt, smooth, sandy
     1     (  ?  )                      [G] Gifty    forked, smooth, red
           \=====/                      SUSPECTS
            (^_^)                       [C] Comfort  forked, smooth, sandy
             /_\                        [D] Dede     blunt, bristled, red
                                        [K] Kwame    blunt, smooth, red
    ...
    You can carry 12 kg more.

    ASK     TO LEARN                        AND TAKE
    Esi     if the bottom one is red        [E] 4 kg
    Kojo    how many of 1 to 3 are blunt    [F] 2 kg
    ...
    > ask esi
    ...
        "Nothing red touches the bottom."
    ...
    Up goes one of Efua's, 4 kg.
    ...
    You can carry 8 kg more.
    ...
    > pencil 1 not red
    4  E F G  C D K
    3  E F G  C D K
    2  E F G  C D K
    1  E F .  C . .
    ...

The three red plates are now crossed out at number 1. Ten of the twelve answers are still open, and
you have 8 kg to spend on them.

### The pencil
The pencil keeps your working in a grid, which has a row for each number that you set out with. A
row has the waybill's letters and then the suspects', with a dot for each that you've crossed out.
While anything is crossed out, the grid comes with `look` and with each clue.

| Type | To |
|-|-|
| `pencil` | see the grid |
| `pencil 3 not H M` | cross out those plates at number 3 |
| `pencil 3 H M` | cross out all the others there. This restores nothing |
| `rub 3`, `rub 3 H` | restore that whole row, or just that plate |
| `check` | learn which rows have a crossing that isn't sound, or else which could take another |
| `suppose LETTERS` | try a starting load, from the bottom up, and hear the first clue it breaks |

`pencil` and `rub` take several numbers, or `all`. In place of plates they take one field mark,
which stands for every plate that shows it. A line that would leave any row empty is refused, and
you're told which rows. A crossing is sound if no load that fits the notebook and your clues has
that plate at that number, so a lucky one isn't. `check` names rows, and never a plate. A supposed
load has each waybill plate once and one suspect, and hyphens may join its letters.

You can't call what you've crossed out until you rub it out. If you've crossed out a yam that was
really there, the ending gives its number, just below the stack.

### A sore neck
For a harder game on any level, `--sore N` takes 1 to 6 kg off what you can carry. The day keeps its
load, its plates and its stalls, while the warnings, the hints and the ending's advice go by the
lower limit.

Some choice of questions still proves the stray, but a careless first one can lose that. If the day
that you name has no proof within the lower limit, the option is refused, so try fewer kilos or
another day. That happens on about one day in eight with `--sore 6`, and seldom below 5. Without
`--day`, the game chooses a day that can be proved.

### What the opening screen gives away
Over the days, the stray's number and owner are drawn evenly. But a market is only dealt if it can
prove its own stray, since one that would serve all three suspects is too rare to deal quickly. So a
day's plates and stalls hint at its owner and its number. That helps a guess, and never counts as
proof. Before any question, these ways of picking are right on this share of days:

| Picking | Easy | Usual | Hard |
|-|-|-|-|
| The owner, by eye | 59% | 45% | 43% |
| The owner, by a fitted score | 69% | 60% | 56% |
| The owner, by chance | 33% | 33% | 33% |
| The number, by a fitted score | 39% | 27% | 25% |
| The number, by chance | 25% | 20% | 17% |

By eye, you pick the suspect whom the marks in the stalls' questions most often tell from both the
others. That row is for days 1 to 3,000, and slow/opening_hint.sh measures it when it's run by hand.
For the fitted scores, a reviewer dealt days 1 to 30,000 on easy and usual, and 1 to 15,000 on hard,
fitted a score of the whole opening screen on two thirds of them, and tried it on the rest. That was
done just once, by a program that isn't kept here, and a better score might be right more often.
In both measurements, ties were split evenly.

## What's proved, and what's only tested
The proofs are about moves and clues as data, and they cover the deal and each move separately. So
it's only tested that a game keeps its load and its limit from start to finish, and that the English
of a clue or a question means what the proofs take it to mean. Everything that's printed is only
tested, and so is working out what a typed line means and acting on that. So are the exit codes, and
that the game doesn't crash.

**The deal.** It's proved that you set out with one yam from each trader on the waybill and one from
a suspect. One draw, which depends on just the level and the day, is proved to decide the stray's
number, its owner, and the number that the stallholder Yaw looks at. That this draw is even, and
follows no short cycle or recent day, is only tested. Without `--day`, the game is proved to pick
evenly from days 1 to 99,999, if the system's random numbers are even. That it then plays the day
that it picked is only tested.

A puzzle's fairness is checked on every deal, and it's proved that only one which passes is dealt.
Some choice of questions proves the stray within your limit, though finding it can take luck or a
hint. Unless your neck is sore, that's so whoever you ask first. No proof takes fewer than three
questions, or two on the easy level, and you can't afford to ask everyone. That a deal finishes is
only tested, and the slowest of 6,000 hard ones took about two seconds.

**A sore neck.** It's proved that a sore day is the ordinary one with just that many kilos off, and
that it's refused exactly when every proof would overload you. Without `--day`, 1 to 6 kg is never
refused. The game only passes over the day that it first picked if that has no proof, and then takes
another with the same draw. That this search finishes is only tested, and the slowest of 600 hard
ones took under a second. It's also only tested that a game without `--sore` never mentions it.

**Questions.** It's proved that each clue answers its stall's question, is true of the stack as it
stood, and leaves nothing to learn from what wasn't said. A question adds one yam if it's new and
you can afford it, and otherwise adds none. The stack always has exactly one stray, and you never
carry more than your limit. The load only falls under a yam that's too heavy, and asking for such a
yam is refused, but it's only tested that the refusal always comes before the fall.

**Calls, hints and slips.** It's proved that a call which you've crossed out changes nothing, and
that any other wins exactly when it's right. It counts as proved exactly when no load that fits the
notebook and your clues has another answer. A hint is right about whether you've heard enough and
whether a proof is in reach, and it only names someone who keeps one in reach. A line that can't be
read changes nothing, and the refusal about `.`, `!` and `?` comes exactly when a word follows one.

**The hidden load.** It's proved that between the deal and the ending, only the clues and the hints
tell you anything about the load. That leaves out the deal itself, which hints at the stray by its
plates and stalls, and by whether it takes your `--sore`. It's only tested that refusing a mistyped
line gives nothing away. It's also only tested that no example here or in the help spells the load
of a day that's suggested above, or calls or supposes its stray.

**The pencil.** It's proved that `check` passes a grid exactly when every crossing is sound, and so
never one that crosses out the real load. `suppose` finds the earliest clue that a load breaks, if
there is one. Crossing out and rubbing out change just what they're given, and crossing out is
refused, whole, exactly when it would leave a row empty. That the right rows are named by `check`,
by that refusal and by the ending is only tested.

**The ending.** It's proved that each step of the reasoning keeps just the loads that fit the clues
quoted so far, and that what it says of the yam at a number is true of all of those. A wrong call is
traced to the clue that ruled it out, if one did. That the reasoning picks the right questions to
explain, and gets all the way to the stray, is only tested.

### Where the tests are
`stet prove` runs the proofs, and `stet test --scripts` runs the tests. Each .tests file in src/ is
named for its module or its subject, and what they share is in src/helpers/. The scripts in test/
try the built game on huge input, and count its strays and its choice of days.

The slow models in src/models/ read only the printed lines, and call none of the game's code. A
referee, who tries every load, judges random games on all three levels, sore or not, however they
end. Other models say what a clue's English means, and how the pencil should reply.
