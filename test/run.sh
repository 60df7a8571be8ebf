#!/bin/sh
# Plays the built program, $PROGRAM, through a pipe. It runs in an empty folder.
set -eu

printf 'ask %s\r\n' esi kojo musa tetteh pokua > moves
echo 'name 2 D' >> moves
"$PROGRAM" --level easy --day 1 < moves > out
tr '\n' ' ' < out | grep -qF 'invoice. PROVED.'

# A huge line, and one that isn't text, are only slips.
{ head -c 20000000 /dev/zero | tr '\0' 'y'; printf '\n\377\376\n'; } | "$PROGRAM" > out
test "$(grep -c 'that got lost' out)" = 2

# A folder can't be read as input.
status=0
"$PROGRAM" --level easy < . > out 2> errors || status=$?
test "$status" = 2
grep -q '^yam: ' errors

for day in 0 -9223372036854775808 9223372036854775807; do
  "$PROGRAM" --level hard --day "$day" < /dev/null > out
  grep -qF 'THE STRAY' out
done

# The largest games: the tallest load, with everyone asked, and then the stack dropped.
for day in $(seq 1 20); do
  printf '%s\n' esi kojo yaw musa vida tetteh serwaa pokua hint insist \
    | "$PROGRAM" --level hard --day "$day" > out
  grep -qF 'So the stray is number' out
  test -z "$(awk 'length > 78' out)"
done

# The pencil on the tallest load, with the longest lists of rows, and with lines of about 8 MB.
many() { yes "$1" | head -n 2000000 | tr '\n' ' '; }
{
  printf '%s\n' 'pencil all forked' 'pencil all blunt' check
  echo "pencil $(many '1 2') not red"
  echo "rub all $(many red)"
  echo "suppose $(many a-b)"
  printf '%s\n' 'pencil 1 not forked' esi kojo yaw musa vida tetteh serwaa pokua check insist
} | "$PROGRAM" --level hard --day 1 > out
grep -qF 'no plate at 1, 2, 3, 4, 5 and 6,' out
grep -qxF 'Too hasty at 1, 2, 3, 4, 5 and 6.' out
grep -qF 'one field mark' out
grep -q '^Your pencil went wrong at ' out
test -z "$(awk 'length > 78' out)"

# Lines of about 8 MB that are nearly all stops. Only the last has no word after them.
printf '%s\n' "$(many '.!?') quit" "quit $(many '.!?') y" "hint $(many '.!?')" \
  | "$PROGRAM" --level hard --day 1 > out
test "$(grep -c 'can only come at the end of a line' out)" = 2
grep -qF 'Your instinct says' out

# The sorest neck, with everyone asked. A day that the game chooses is never refused, though about
# one named day in eight is.
for level in easy usual hard; do
  for _ in $(seq 1 20); do
    printf '%s\n' esi kojo yaw musa vida tetteh serwaa pokua hint insist \
      | "$PROGRAM" --level "$level" --sore 6 > out
    grep -qx "Day [0-9]*, level $level, sore by 6 kg" out
    grep -qF 'So the stray is number' out
    test -z "$(awk 'length > 78' out)"
  done
done
