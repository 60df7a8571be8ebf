# Reviews

## Independent review, 2027-01-06
**Tried.** A separate solver, which read only the printed lines, played days 1 to 1,000 on each
level, asking at random or by the hints. It agreed with every clue, revealed stack and verdict, and
with every "You've heard enough". Also tried: 6,000 hard deals (the slowest took 1 s), some forty
odd commands, a line of 10 MB, a terminal with Ctrl-D, closed input, full output, and piping the
game into itself. No panic turned up, and no guard that input can break.

### Bugs, worst first
All three are fixed.
1. **The help made a true clue read as a lie.** `--day 1`, then `help` and `ask esi`. The help said
   that "touches" is about neighbors, and Esi said "Nothing red touches the bottom" while number 2
   was red. Everyone tells the truth, so the help has to say that this clue is about number 1.
2. **On a few hard days she could afford everyone.** `--level hard --day 846`, then ask all eight.
   The spec has her decide whom she can afford, so someone has to be too heavy. The game let her ask
   them all, and then warned of "any yam on offer" above an empty list.
3. **A right call was refused as "no plate in your notebook".** `--level easy --day 1`, then
   `name 1 [A]` or `name 1 Akosua's`. That's how the game writes the yam, so both should win.

### For the owner to decide
The review left these as they were, since the spec allows them. The owner has since had 3, 4 and 5
changed, and let the rest stand, as NOTES.md says. The days named here now have other puzzles.
1. **Good play isn't sure to find a proof.** One always exists for the real load, but choosing its
   questions takes luck or a hint. On none of the first 200 easy days is there a plan that proves
   the answer for every load that the notebook allows. On the first 40, the best plan does for about
   half of them. Dealing only days with a sure plan would take more telling questions.
2. **The proof can slip out of reach with no warning.** `--level easy --day 63`, then `ask esi` and
   `ask tetteh`, prints "You can carry 4 kg more", and only `hint` says that no proof is left. Of
   the solver's 3,000 games, 1,299 lost the proof, 291 of them before any warning. A warning first
   would depend on the hidden stack, as a hint does.
3. **The stray is usually low.** It's number 1 on 45% of hard days, and number 6 on 4%. Easy runs
   from 38% to 10%, and usual from 35% to 11%. A regular player can learn that. Drawing the place
   before the search for a fair puzzle would even it out, and change every day's puzzle.
4. **The right number with the wrong owner loses.** `--level easy --day 1`, then `name 1 B`. The
   mate draws out the real stray, and yet "the lorry leaves with the load unsorted". It could have
   an ending of its own, or count as a win.
5. **What Serwaa doesn't say isn't counted.** She says "just above two" whenever it's true, so her
   "just above a" also means "not above two". The game goes by her words alone, so a player who
   reasons that way is told that a right call was luck. That could have happened in 7 of the 3,000
   games, as on easy day 407 after Pokua, Vida, Serwaa and Kojo. She could add "but never two".
6. **A hint gives a little away.** On easy day 1, only loads with 4 of the 12 answers would bring
   the first hint that's given. Using that takes a computer, and it can only help the player.

## Review of the pencil and the sore neck, 2027-01-06
**Tried.** A separate solver, which read only the printed lines, played days 1 to 2,000 on each
level, most of them sore, with random questions and pencil lines. It agreed with every clue,
warning, hint, grid, `check`, `suppose`, verdict and step of the reasoning, and with each refusal of
`--sore`. 600 random games with `--sore 6` replayed exactly from their last line (the slowest took
0.9 s), and without the option those days printed just what they did before it existed. Also tried:
twenty odd options, thirty odd commands, a pencil line of 14 MB, Ctrl-D, closed input, full output,
and piping the game into itself. No panic turned up.

### Bugs
There's one, which is minor, and is fixed.
1. **A pencil line with stray punctuation crosses out the wrong plates, and isn't refused.**
   `--day 12`, then `ask vida` and `pencil 5 !forked`. NOTES.md says that a bad line is refused
   whole and that nothing is crossed out unasked, so this should be refused, or else read as
   `not forked`, which gives `5  . F H M  . B .`. The game does the opposite, `5  C . . .  A . G`,
   and so crosses out the real yam. Likewise `pencil 1..3 not H` marks rows 1 and 3 but not 2,
   though `pencil 1-3 not H` is refused. The reply shows the grid, and `rub` can mend it.

### For the owner to decide
The owner has since had 4 changed, and let the rest stand, so NOTES.md now gives them as rules.
1. **A day can refuse a `--sore` that the ticket allows.** This is the first question in NOTES.md,
   and its figures hold. It can happen with as little as 3 kg: `--level easy --day 309 --sore 3`.
2. **That refusal hints at the ordinary day's stray.** NOTES.md's second question gives the lean of
   the days that take `--sore 6`. The refused ones lean more: number 4 holds the stray on 42% of
   those 214 easy days, against 25% by chance. It only helps a player who knows this, and who then
   tries fewer kilos, as the message advises.
3. **A sore day's proof often hangs on the blind first question.** With `--sore 6`, about half of
   all first questions lose it on easy and usual days, and a third on hard ones, with no warning. On
   `--level easy --day 53 --sore 6`, only Serwaa keeps it. The ticket allows this, but a dare
   between friends may come down to luck.
4. **A curly apostrophe isn't read.** On `--day 12`, the right call `name 3 Akosua’s` gets "That's
   no plate in your notebook". It costs nothing, and the game itself only prints straight ones.

### What's called proved
Each of these slips was made in a scratch copy, and all 108 claims still proved. The committed
program has none of them. README.md now says where those proofs stop.
- `Game.new` sets the limit to 16 kg, whatever was dealt. The tests catch it.
- `Game.ask` raises the limit by 1 kg with each yam, up to 16. The tests catch it.
- `Game.insist` picks a heavy yam and drops the load, though none was refused. The tests catch it.
- Without `--day`, the game always starts from day 1 or 2, which favors their strays. `stet test`
  passes too, and no script looks at which days are chosen. A claim and two tests now catch it.

## Review of the opening screen and the ending's advice, 2027-01-07
**Tried.** Days 1 to 30,000 were dealt on easy and usual, and 1 to 15,000 on hard (the slowest took
1.9 s), and their opening screens were compared with their strays. No market came twice, and a day's
stray said nothing of the next day's, or of another level's. In 20,000 easy games without `--day`,
half of them sore, the chosen days and their strays were evenly spread. In 2,970 random games, half
on days drawn from all the 64-bit numbers, a separate solver agreed with what the ending says of the
answers left, a wrong call and the pencil. Each of the 2,544 routes that an ending advised was then
played, and was PROVED with the same reasoning. Also tried: a terminal that's suspended, resized or
hung up in mid-game, input that comes a byte at a time or isn't text, and `insist` after other
lines. No panic turned up.

### Bugs, worst first
The owner let the first stand, and README.md now gives its figures. The second is fixed.
1. **The opening screen gives away much of who owns the stray.** NOTES.md's rule 8 has every suspect
   as likely to own it. Its one exception is that the stalls' questions "may hint slightly", at 36%
   or 40%, and the owner allowed the hint on those figures. But over the days above, a player who
   has asked nobody picks the owner this often, where chance is 33% and ties are split evenly:

   | Pick the suspect | Easy | Usual | Hard |
   |-|-|-|-|
   | whose plate differs from the other two suspects' in the most marks | 49% | 40% | 38% |
   | whom the marks in the stalls' questions most often tell from both the others | 59% | 46% | 42% |
   | favored by a score of the whole screen, fitted on 2/3 of the days and tried on the rest | 69% | 60% | 56% |

   The first two can be done by eye, and held within 2 points on days 50,001 to 52,000. The first
   uses no stall at all. For example, on `--level easy --day 4`, A shares no mark with B or F, and
   is the stray. Such a suspect owns it on 69% of the 2,094 easy days that have one. The number
   leaks too, which NOTES.md doesn't allow for: a like score picks it on 39% of easy days, 27% of
   usual and 25% of hard, against 25%, 20% and 17%. This only helps a guess, and no clue or verdict
   is wrong.
2. **The last review's bug with punctuation is still there, and also reaches the one call.** On
   `--day 12`, `name 3 !A` is taken as `name 3 A` and ends the game. As a mistyped line, it should
   cost nothing. This is minor.

### For the owner to decide
The owner has since had this changed.
1. **The help prints the answer to the day that README.md suggests.** Run README.md's
   `--day 12 --sore 3`, and type `help`. Its example, `suppose H M A C F`, is that day's hidden
   load, in order. Those letters are all in that day's notebook, so a newcomer may well type it, and
   whatever they ask, it "fits all you've heard". README.md has the same example. It comes from the
   pencil's ticket, and nothing says that it's the answer.
