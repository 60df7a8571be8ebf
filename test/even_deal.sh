#!/bin/sh
# Deals days 1 to 600 on each level with the built program, $PROGRAM, and counts where the stray was
# and whose. It runs in an empty folder.
set -eu

# Prints a line such as "number4 suspect2", where the suspects are in the notebook's order.
# It ends with "yaw" if that's the number that Yaw looks at.
find_stray() {
  "$PROGRAM" --level "$1" --day "$2" < /dev/null | awk '
    /^SUSPECTS:/ { is_suspects = 1 }
    is_suspects && /^\[/ { gsub(/\] [A-Za-z]+ *|\[/, ""); suspects = $0; is_suspects = 0 }
    /^Yaw +the [a-z]+ of number/ { yaw = $6 }
    /<-- THE STRAY/ { print "number" $1, "suspect" index(suspects, $3), ($1 == yaw ? "yaw" : "") }'
}

# expect_days LEVEL FEWEST MOST WHAT... fails unless each WHAT was dealt that often.
expect_days() {
  level=$1 fewest=$2 most=$3
  shift 3
  for what in "$@"; do
    days=$(grep -cw "$what" "$level" || true)
    if [ "$days" -lt "$fewest" ] || [ "$days" -gt "$most" ]; then
      echo "$level: $what has the stray on $days days, and not on $fewest to $most" >&2
      exit 1
    fi
  done
}

for level in easy usual hard; do
  for first in 1 2 3 4; do
    for day in $(seq "$first" 4 600); do find_stray "$level" "$day"; done > "$level.$first" &
  done
  wait
  cat "$level".? > "$level"
  test "$(wc -l < "$level")" -eq 600
done

expect_days easy 110 190 number1 number2 number3 number4 yaw
expect_days usual 85 155 number1 number2 number3 number4 number5 yaw
expect_days hard 65 135 number1 number2 number3 number4 number5 number6 yaw
for level in easy usual hard; do expect_days "$level" 155 245 suspect1 suspect2 suspect3; done
