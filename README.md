# The Yam Overhead

A deduction game for the terminal. You are the best head porter in Kumasi, one yam in your load is
somebody else's, and you can't see the top of your own head. Stallholders will tell you what they
glimpse, but each one who helps puts another yam on top, and your neck has a limit.

## Playing
Build it with `stet build`, and then:

    tmp/main                          # a new load
    tmp/main --level easy --day 1     # the same load every time
    tmp/main --day 12 --sore 3        # that day's load, with 3 kg less to spare

The levels `easy`, `usual` and `hard` start you with four, five and six yams.

| Type | To |
|-|-|
| `ask esi` | hear what Esi sees, and take her yam |
| `name 1 L` | call the stray: number 1 from the bottom, plate L. You get one call |
| `look`, `notebook` | see the stack and the clues again, or the plates |
| `hint` | learn whom to ask next, or that you've heard enough |
| `help`, `quit` | read the rules, or give up and see the answer |

You're shown what each stallholder looks for, and what their yam weighs, before you ask. They see
the yams that you've already been handed, so the order matters.

Spaces, tabs and commas separate words. A `.`, `!` or `?` is ignored if no word follows it.
Otherwise the line is refused, which costs nothing.

### What the opening screen gives away
Over the days, the stray's number and owner are drawn evenly. But a market is only dealt if it can
prove its own stray, so a day's plates and stalls lean toward its owner and its number. That helps a
guess, and never counts as proof. Before any question, these pick right on this share of days:

| Picking | Easy | Usual | Hard |
|-|-|-|-|
| The owner, by eye | 59% | 45% | 43% |
| The owner, by a fitted score | 69% | 60% | 56% |
| The owner, by chance | 33% | 33% | 33% |
| The number, by a fitted score | 39% | 27% | 25% |
| The number, by chance | 25% | 20% | 17% |

By eye, you pick the suspect whom the marks in the stalls' questions most often tell from both the
others. That row is for days 1 to 3,000, with ties split evenly. The scores are of the whole screen,
and were tried on days that they weren't fitted on, in the review of the opening screen in
REVIEWS.md. A better score might pick right more often.

### A sore neck
`--sore N` takes 1 to 6 kg off what you can carry, on any level. The day keeps its load, its plates
and its stalls, while the warnings, the hints and the ending's advice go by the lower limit. The
game's last line has the options to give a friend.

Some choice of questions still proves the stray, but a careless first one can lose that. If the day
that you name has no proof within the lower limit, the option is refused, so try fewer kilos or
another day. That happens on about one day in eight with `--sore 6`, and seldom below 5. Without
`--day`, the game chooses a day that can be proved.

### The pencil
Your notebook has a grid, with a row for each number that you set out with. A row has the waybill's
letters and then the suspects', with a dot for each one that you've crossed out:
`4  B . . .  J . L`. While anything is crossed out, the grid comes with `look` and with each clue.

| Type | To |
|-|-|
| `pencil` | see the grid |
| `pencil 3 not H M` | cross out those plates at number 3 |
| `pencil 3 H M` | cross out all the others there. This restores nothing |
| `rub 3`, `rub 3 H` | restore that whole row, or just that plate |
| `check` | learn which rows have a crossing that isn't sound, or else which could take another |
| `suppose LETTERS` | try a starting load, from the bottom up, and hear the first clue it breaks |

`pencil` and `rub` take several numbers, or `all`. In place of plates they take one field mark, as
in `pencil 4 5 not forked`, which stands for every plate that shows it. A line that would leave a
row empty is refused. A crossing is sound if no load that fits the notebook and your clues has that
plate at that number, so a lucky one isn't. A supposed load has each waybill plate once and one
suspect, and hyphens may join its letters.

All four are free. You can't call what you've crossed out until you rub it out, and the ending says
where you crossed out a yam that was really there.

## What's proved, checked and tested
The proofs are about moves and clues as data, and not about the English that stands for them. They
cover the deal and each move separately. That a game keeps the load and the limit that it was dealt,
from start to finish, is only tested.

**Proved of the deal,** for every level and day:
- You set out with one yam from each trader on the waybill, and one from a suspect.
- One draw, which depends on just the level and the day, decides the stray's number, which of the
  three suspects owns it, and the number that Yaw looks at.
- A sore day is dealt as the ordinary day, with just that many kilos off your limit. It's refused
  exactly when every way to prove the stray would overload you.
- Without `--day`, the game picks one of days 1 to 99,999, each as likely as the rest if the
  system's random numbers are even.
- Without `--day`, a sore neck of 1 to 6 kg is never refused. The game only passes over the day that
  it first picked if that would have no proof, and then takes another with the same draw.

**Proved of play:**
- Exactly one yam in the stack is off the waybill, however many you're handed.
- Each clue is true of the stack as it stood when it was given, and answers that stall's question.
- A clue fits just those stacks of which that stallholder would have said it, so there's nothing to
  learn from what they left unsaid.
- A question adds exactly one yam if it's new and you can afford it, and otherwise adds none. You
  never carry more than your limit.
- The load only falls under a yam that's too heavy, and asking for such a yam is refused. That the
  refusal always comes before the fall is only tested.
- A call that you've crossed out changes nothing. Any other wins exactly when it gives the stray's
  number and owner. It counts as proved exactly when no load that fits the notebook and your clues
  has another answer.
- A line gets the refusal about `.`, `!` and `?` exactly when a word follows one of those. That line
  changes nothing, and nor does any other that can't be read as a command.
- A hint is right about whether you've heard enough, and whether a proof is still in reach. If it
  names a stallholder, you can ask them and still afford a proof.
- Between the deal and the ending, only the clues and the hints tell you anything about the load.
  That leaves out the deal itself, which hints at the stray by its plates and stalls, as measured
  above, and by whether it takes your `--sore`.
- Each step of the ending's reasoning keeps just the loads that fit the clues quoted so far, and
  what it says about the yam at a number is true of all of those. A wrong call is traced to the clue
  that ruled it out, if one did.

**Proved of the pencil:**
- `pencil`, `rub`, `check` and `suppose` reply alike for any loads that bring the same clues.
- `check` passes a grid exactly when every crossing is sound, and so never one that crosses out the
  real load.
- Crossing out and rubbing out change just the plates and numbers that they're given, and nothing
  else in the game. Crossing out is refused, whole, exactly when it would leave a row empty.
- `suppose` passes a load exactly when it fits every clue, with the yams that were on top at the
  time. Otherwise it finds the earliest clue that the load breaks.

**Checked on every deal.** It's proved that a puzzle is only dealt if it passes these checks:
- Some choice of questions proves the stray within your limit, even with a sore neck. Finding that
  choice can take luck or a hint.
- Unless your neck is sore, a proof is still in reach whoever you ask first.
- No proof takes fewer than three questions, or two on the easy level.
- You can't afford to ask everyone.

**Only tested:**
- That a clue's English, and a stall's question, mean what the proofs take them to mean. They're
  compared with a separate model.
- Working out which command, plates and numbers a line means, and acting on those. Also that
  refusing a mistyped line gives nothing away.
- All that's printed: the screens, the warnings, the words of a hint or an ending, and the revealed
  stack.
- That the rows named by `check`, by a refused crossing and by the ending are the right ones.
- That the ending's reasoning picks the right questions to explain, and gets all the way to the
  stray.
- That the draw favors no number or suspect, over 100,000 days on each level, and follows no short
  cycle or recent day. The strays of days 1 to 600 are also counted in the built program.
- The figures for picking the owner by eye, which slow/opening_hint.sh measures when it's run by
  hand. The fitted scores were measured just once.
- That the day which was picked is the one that's played. In 200 new games of the built program, the
  days have to be nearly all different, and spread over both halves of the range.
- That a deal finishes. The slowest of 6,000 hard ones took about two seconds.
- That the search for a sore day finishes. The slowest of 600 hard ones took under a second.
- That a game without `--sore` prints nothing about it.
- That no example here or in the help spells the load of a day that's suggested above, or calls or
  supposes its stray.
- The exit codes, and that the game doesn't crash.

A referee who reads only the printed lines, and tries every load, judges random games on all three
levels, sore or not, ended by a call, a drop or a quit. It checks each reply to a question, each row
of the revealed stack, and that each finding in the reasoning follows from the clues quoted up to
there.
A slow model of the pencil, which also reads only the printed lines, checks the replies to random
`pencil`, `rub`, `check` and `suppose` lines on all three levels.
