#!/bin/sh
# Times values that fit no window. The other checks would all pass if those became slow.
set -e

folder=$(mktemp -d)
trap 'rm -r "$folder"' EXIT
stet build check/slow_ways.stet -o "$folder/timer"
"$folder/timer" > "$folder/out"
cat "$folder/out"

picoseconds() { sed -n "s/^$1 //p" "$folder/out"; }

# Even on one core, a hundred million of them take no more than two seconds.
for way in add computed rows_of_1440 rows_of_5000; do test "$(picoseconds $way)" -le 20000; done

# Rows of 5,000 are just long enough for bins. They once took twice as long as rows without them.
test "$(picoseconds rows_of_5000)" -le $(($(picoseconds rows_of_1440) * 3 / 2))
