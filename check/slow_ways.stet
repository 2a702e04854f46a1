// Times values that fit no window, on one core, for test/slow_ways.sh.

import exact_sum { Accumulator }
import random

const count = 200_000

// Returns values of either sign, whose exponents are drawn from half the range.
fn scattered() -> List<F64> {
  var rng = random.new(1)
  List.filled_by(count, _ => {
    F64.from_bits((rng.next() & 0x800f_ffff_ffff_ffff) | (u64(512 + rng.below(1024)) << 52))
  })
}

type Way = add | computed | rows_of_1440 | rows_of_5000

fn total_by(way: Way, values: [F64]) -> F64 {
  var all = Accumulator.new()
  match way {
    :add => for value in values { all.add(value) }
    :computed => all = exact_sum.accumulate_by(values.size, at => values[at])
    :rows_of_1440 => for row in values.chunks(1440) { all.add_all(row) }
    :rows_of_5000 => for row in values.chunks(5000) { all.add_all(row) }
  }

  all.total()
}

// Prints the picoseconds that a value takes. A busy machine has little effect on the best of many
// short turns.
fn main() {
  values = scattered()
  expected = exact_sum.sum(values)
  var best = List.filled(Way.all.size, Int.max_value())
  for _ in 0..200 {
    for way in Way.all {
      start = Clock.monotonic()
      if total_by(way, values) != expected { panic("{way.name} gave another total") }
      best[Int(way)] = min(best[Int(way)], (Clock.monotonic() - start).micros())
    }
  }

  for way in Way.all {
    Console.print("{way.name} {best[Int(way)] * 1_000_000 / count}")
  }
}
