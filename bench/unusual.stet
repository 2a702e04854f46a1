// Times inputs that are unlike an ocean's, on one core: tiny ones, and ones that fit no window.
//
// Finite values that fit no window take 2 to 3 ns each in a long run, and about 3 to 7 ns in rows
// of 80 or more.

import exact_sum { Accumulator }
import random
import extra/timing

// Returns values of either sign, whose biased exponents are from low to high.
fn spread(count: Size, low: Int, high: Int) -> List<F64> {
  var rng = random.new(1)
  List.filled_by(count, _ => {
    exponent = u64(low + rng.below(high - low + 1))
    F64.from_bits((rng.next() & 0x800f_ffff_ffff_ffff) | (exponent << 52))
  })
}

fn with_strays(count: Size) -> List<F64> {
  var values = spread(count, 1023, 1025)
  for at in 0..count by 50 { values[at] = 1e-30 }
  values
}

fn one_by_one(values: [F64]) -> F64 {
  var all = Accumulator.new()
  for value in values { all.add(value) }
  all.total()
}

fn running_totals(values: [F64]) -> List<F64> {
  var all = Accumulator.new()
  values.map(value => {
    all.add(value)
    all.total()
  })
}

fn in_rows(values: [F64], width: Size) -> F64 {
  var all = Accumulator.new()
  for row in values.chunks(width) { all.add_all(row) }
  all.total()
}

fn merged_pairs(values: [F64]) -> F64 {
  var all = Accumulator.new()
  for pair in values.chunks(2) { all.merge(exact_sum.accumulate(pair)) }
  all.total()
}

fn main() {
  cases = [
    ("3 close", spread(3, 1020, 1030)),
    ("3 of any size", spread(3, 0, 2046)),
    ("1,000 close", spread(1000, 1020, 1030)),
    ("1,000 of any size", spread(1000, 0, 2046)),
    ("1,000 with strays", with_strays(1000)),
    ("100,000 of any size", spread(100_000, 0, 2046)),
    ("100,000 of half the range", spread(100_000, 512, 1535)),
    ("100,000 with strays", with_strays(100_000)),
    ("100,000 subnormal", spread(100_000, 0, 0)),
  ].map(((name, values)) => (name, values.size, timing.inputs([values])))

  report = timing.run(timing.Options { time_per_case: 100ms, rounds: 20 }, (edit bench) => {
    for (name, size, input) in cases {
      bench.time("sum, {name}", input, values => exact_sum.sum(values))
      bench.time("computed, {name}", input, values => {
        exact_sum.accumulate_by(values.size, at => values[at]).total()
      })

      bench.time("add, {name}", input, values => one_by_one(values))
      if size == 1000 {
        bench.time("running totals, {name}", input, values => running_totals(values))
        bench.time("add_all of pairs, {name}", input, values => in_rows(values, 2))
        bench.time("merged pairs, {name}", input, values => merged_pairs(values))
      } else if size == 100_000 {
        // The longer rows are just long enough for bins, so emptying those costs them the most.
        bench.time("rows of 1,440, {name}", input, values => in_rows(values, 1440))
        bench.time("rows of 5,000, {name}", input, values => in_rows(values, 5000))
      }
    }
  })

  Console.print(report.text())
}
