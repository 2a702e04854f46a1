#!/bin/sh
# Multiplies a sum for each of a million columns in each way, on one thread.
set -e

folder=$(mktemp -d)
trap 'rm -r "$folder"' EXIT
stet build check/many_multiples.stet -o "$folder/many"

# Each way takes four seconds at most. Other work on the machine can only slow a run down, so there
# are three tries.
for try in 1 2 3; do
  "$folder/many" > "$folder/out"
  cat "$folder/out"
  test "$(grep -c ' -2049997950000000000 ' "$folder/out")" -eq 4
  if awk '$3 > 4000 { exit 1 }' "$folder/out"; then exit 0; fi
done

exit 1
