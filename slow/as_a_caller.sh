#!/bin/sh
# Proves, releases and runs each example in README.md, claims and all, from another program that
# sees only what's public. test/released_callers.py does the quick part of this for every change.
set -e

package=$PWD
folder=$(mktemp -d)
trap 'rm -r "$folder"' EXIT
cd "$folder"
stet new caller tool empty
cd caller
stet add "$package" ocean/exact_sum

# Each example becomes a file, and its comments say what it prints.
awk -v folder="$folder" '
  /^```stet$/ { file = folder "/example" ++count; next }
  /^```$/ { file = "" }
  file { print > file }
' "$package/README.md"

for example in "$folder"/example*; do
  cp "$example" src/main.stet
  stet prove
  stet release
  out/main > "$folder/printed"
  sed -n 's/.*This prints \([^ ,]*[^ ,.]\).*/\1/p' "$example" | diff - "$folder/printed"
done

# A caller's claim has to say enough that a wrong total can't meet it.
claims=$(grep -l is_sum_of "$folder"/example*)
for call in accumulate_by accumulate_products_by; do
  sed "/$call(/s/\.total()\$/.total() + 1.0/" "$claims" > src/main.stet
  stet check
  if stet prove; then exit 1; fi
done
