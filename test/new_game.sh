#!/bin/sh
# Starts 200 games with no --day in the built program, $PROGRAM, and looks at the days that it
# chose. An even choice fails this about once in 100 million runs. It runs in an empty folder.
set -eu

for _ in $(seq 1 200); do
  "$PROGRAM" --level easy < /dev/null | sed -n 's/^Day \(-*[0-9]*\), level easy$/\1/p'
done > days

# expect_at_least FEWEST WHAT fails unless its input has that many lines.
expect_at_least() {
  count=$(wc -l)
  if [ "$count" -lt "$1" ]; then
    echo "$count $2, and not $1 or more" >&2
    exit 1
  fi
}

awk '1 <= $1 && $1 <= 99999' days | expect_at_least 200 'games had a day from 1 to 99,999'
sort -u days | expect_at_least 190 'days were different'
awk '$1 < 50000' days | expect_at_least 60 'games had a day below 50,000'
awk '$1 >= 50000' days | expect_at_least 60 'games had a day from 50,000 on'
