// Adds a hundred million products in each way that a caller can, for test/many_products.sh.

import exact_sum { WideAccumulator }
import parallel

const count = 100_000_000

// The products are 2^80 - i^2, and the last pair takes away every 2^80.
fn pair_at(at: Size) -> (F64, F64) {
  if at < count { (F64((1 << 40) + at), F64((1 << 40) - at)) } else { (-F64(count), 1.0.ldexp(80)) }
}

type Way = add_product | add_products | sum_products | accumulate_products | accumulate_products_by

fn total_by(way: Way, left: [F64], right: [F64]) -> F64 {
  var all = WideAccumulator.new()
  match way {
    :add_product => for at in 0..left.size { all.add_product(left[at], right[at]) }
    :add_products => all.add_products(left, right)
    :sum_products => return exact_sum.sum_products(left, right)
    :accumulate_products => all = exact_sum.accumulate_products(left, right)
    :accumulate_products_by => all = exact_sum.accumulate_products_by(left.size, at => pair_at(at))
  }

  all.total()
}

// Prints each way's name, its total and the milliseconds that it took.
fn main() {
  left = parallel.filled_by(count + 1, at => pair_at(at).0)
  right = parallel.filled_by(count + 1, at => pair_at(at).1)
  for way in Way.all {
    start = Clock.monotonic()
    total = total_by(way, left, right)
    Console.print("{way.name} {total} {(Clock.monotonic() - start).ms()}")
  }
}
