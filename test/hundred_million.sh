#!/bin/sh
# Sums a hundred million cells on real threads. The tests in Stet run their shares one at a time.
set -e

folder=$(mktemp -d)
trap 'rm -r "$folder"' EXIT
stet build demo/main.stet -o "$folder/demo"

# Python's math.fsum gives this for the same cells. A double is printed with enough digits to tell
# it from every other.
expected=-33621890998198915000

for cores in 1 2 3 4 7; do
  STET_CORES=$cores "$folder/demo" > "$folder/out"
  cat "$folder/out"

  ms=$(sed -n "s/^Summed 100,000,000 cells in \([0-9]*\) ms: $expected J\$/\1/p" "$folder/out")
  test "$ms" -le 2000
  test "$(grep -c "threads*: .*, exact $expected\$" "$folder/out")" -eq 4
  grep -q '^A leak of 0.25 J: .*, exact -0.25$' "$folder/out"
done
