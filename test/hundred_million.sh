#!/bin/sh
# Sums a hundred million cells on real threads and vectors. The tests in Stet run their shares one
# at a time, and their vectors a lane at a time.
set -e

folder=$(mktemp -d)
trap 'rm -r "$folder"' EXIT
stet build demo/main.stet -o "$folder/demo"
stet build demo/main.stet --no-avx512 -o "$folder/no_avx512"

# Python's math.fsum gives this for the same cells. A double is printed with enough digits to tell
# it from every other.
expected=-33621890998198915000

check() {
  STET_CORES=$2 "$folder/$1" > "$folder/out"
  cat "$folder/out"

  ms=$(sed -n "s/^Summed 100,000,000 cells in \([0-9]*\) ms: $expected J\$/\1/p" "$folder/out")
  test "$ms" -le 2000
  test "$(grep -c "threads*: .*, exact $expected\$" "$folder/out")" -eq 4
  grep -q '^A leak of 0.25 J: .*, exact -0.25$' "$folder/out"
}

for cores in 1 2 3 4 7; do check demo "$cores"; done
check no_avx512 4
