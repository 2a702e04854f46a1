#!/bin/sh
# Uses the package from another program, which sees only what's public.
set -e

package=$PWD
folder=$(mktemp -d)
trap 'rm -r "$folder"' EXIT
cd "$folder"
stet new caller tool empty
cd caller
stet add "$package" ocean/exact_sum

cat > src/main.stet <<'END'
import ocean/exact_sum

fn heat(volumes: [F64], temperatures: [F64]) -> F64 {
  require volumes.size == temperatures.size
  spec cells = range_list(0, volumes.size).map(i => volumes[i] * temperatures[i])
  claim exact_sum.is_sum_of(result, cells)

  exact_sum.accumulate_by(volumes.size, i => volumes[i] * temperatures[i]).total()
}

fn main() { Console.print("{heat([2.0, 3.0], [5.0, 7.0])}") }
END
stet prove
