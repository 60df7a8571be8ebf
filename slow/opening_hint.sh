#!/bin/sh
# Measures how often the opening screen points to the stray's owner, over days 1 to 3,000 on each
# level, and fails unless README.md gives those figures. It takes some minutes, so run it by hand
# after a change to the deal: PROGRAM=tmp/main slow/opening_hint.sh
set -eu

days=3000

# Picks the suspect whom the marks in the stalls' questions most often tell from both the others,
# and prints the chance that this is the owner, with ties split evenly.
guess_owner() {
  "$PROGRAM" --level "$1" --day "$2" < /dev/null | awk '
    / SUSPECTS$/ { is_key = 1 }
    is_key && match($0, /\[.\] /) {
      plates[substr($0, RSTART + 1, 1)] = substr($0, RSTART)
      is_key = ++suspects < 3
    }
    /^ASK / { is_stalls = 1 }
    /^$/ { is_stalls = 0 }
    is_stalls {
      for (word = 2; word <= NF; word++) {
        if ($word !~ /^(forked|blunt|bristled|smooth|red|muddy|sandy)$/) continue
        showing = 0
        for (letter in plates) showing += (plates[letter] ~ $word)
        for (letter in plates) score[letter] += (showing == (plates[letter] ~ $word ? 1 : 2))
      }
    }
    /<-- THE STRAY/ { owner = $3 }
    END {
      for (letter in plates) if (score[letter] > best) best = score[letter]
      for (letter in plates) tied += (score[letter] == best)
      print (score[owner] == best) / tied
    }'
}

row='| The owner, by eye |'
for level in easy usual hard; do
  percent=$(
    for first in 1 2 3 4; do
      for day in $(seq "$first" 4 "$days"); do guess_owner "$level" "$day"; done &
    done | awk -v days="$days" '{ sum += $1 } END { printf "%.0f", 100 * sum / days }'
  )
  row="$row $percent% |"
done

if ! grep -qxF "$row" "$(dirname "$0")/../README.md"; then
  echo "README.md should say: $row" >&2
  exit 1
fi
