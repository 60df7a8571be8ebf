#!/bin/sh
# Plays the built program, $PROGRAM, through a pipe. It runs in an empty folder.
set -eu

printf 'ask %s\r\n' esi kojo musa tetteh pokua > moves
echo 'name 2 D' >> moves
"$PROGRAM" --level easy --day 1 < moves > out
tr '\n' ' ' < out | grep -qF 'invoice. PROVED.'

# A huge line, and one that isn't text, are only slips.
{ head -c 20000000 /dev/zero | tr '\0' 'y'; printf '\n\377\376\n'; } | "$PROGRAM" > out
test "$(grep -c 'that got lost' out)" = 2

# A folder can't be read as input.
status=0
"$PROGRAM" --level easy < . > out 2> errors || status=$?
test "$status" = 2
grep -q '^yam: ' errors

for day in 0 -9223372036854775808 9223372036854775807; do
  "$PROGRAM" --level hard --day "$day" < /dev/null > out
  grep -qF 'THE STRAY' out
done

# The largest games: the tallest load, with everyone asked, and then the stack dropped.
for day in $(seq 1 20); do
  printf '%s\n' esi kojo yaw musa vida tetteh serwaa pokua hint insist \
    | "$PROGRAM" --level hard --day "$day" > out
  grep -qF 'So the stray is number' out
  test -z "$(awk 'length > 78' out)"
done
