#!/bin/sh
# Adds a hundred million products in each way, on real threads. Their true sum is
# -333,333,328,333,333,350,000,000, which rounding each product would miss.
set -e

folder=$(mktemp -d)
trap 'rm -r "$folder"' EXIT
stet build check/many_products.stet -o "$folder/many"

run() {
  STET_CORES=$1 "$folder/many" > "$folder/out"
  cat "$folder/out"
  test "$(grep -c ' -3\.333333283333333e+23 ' "$folder/out")" -eq 5
}

for cores in 2 4 7; do run "$cores"; done

# Even on one core, each way takes two seconds at most. Other work on the machine can only slow a
# run down, so there are three tries.
for try in 1 2 3; do
  run 1
  if awk '$3 > 2000 { exit 1 }' "$folder/out"; then exit 0; fi
done

exit 1
