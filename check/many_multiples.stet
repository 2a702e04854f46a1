// Multiplies a sum for each of a million columns, on one thread, for test/many_multiples.sh.

import exact_sum { WideAccumulator }

const columns = 1_000_000

// Limbs that are zero are skipped. So the slowest sums are a negative multiple, whose higher limbs
// are all ones, and one that fills the row.
type Way = plain | products | twice | full

fn full_row() -> WideAccumulator {
  var full = WideAccumulator.new()
  for power in -1000..=1000 by 10 { full.add_product(0.1.ldexp(power), 0.3.ldexp(power)) }
  full
}

// Each way's multiples come to -4,100,000 times the sum of the columns' numbers.
fn total_by(way: Way) -> F64 {
  full = full_row()
  var all = WideAccumulator.new()
  for column in 0..columns {
    var own = if way == :full { copy full } else { WideAccumulator.new() }
    own.add_product(F64(column), -1.0)
    all.merge(match way {
      :plain => exact_sum.accumulate([-F64(column)]).multiplied_by(4.1e6)
      :products | :full => own.multiplied_by(4.1e6)
      :twice => own.multiplied_by(1025.0).multiplied_by(4000.0)
    })
  }

  if way == :full { all.subtract(full.multiplied_by(4.1e6 * F64(columns))) }
  all.total()
}

// Prints each way's name, its total and the milliseconds that it took.
fn main() {
  for way in Way.all {
    start = Clock.monotonic()
    total = total_by(way)
    Console.print("{way.name} {total} {(Clock.monotonic() - start).ms()}")
  }
}
