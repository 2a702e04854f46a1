// Adds the pairs of doubles on standard input in every way that a caller can, for
// test/every_product.py. The first factors all come before the second ones.

import exact_sum { WideAccumulator }
import io
import parallel

const bands = 5

// Prints a sum's total and sign, its quotients with a plain sum, and the sign of its difference
// from another. That last is only zero if every bit is the same.
fn print_sum(name: Str, unrounded: WideAccumulator, left: [F64], other: WideAccumulator) {
  weight = exact_sum.accumulate(left)
  var difference = copy unrounded
  difference.subtract(other)
  quotients = "{unrounded.divided_by(weight).bits()} {weight.divided_by(unrounded).bits()}"
  total = unrounded.total().bits()
  Console.print("{name}: {total} {unrounded.sign()} {quotients} {difference.sign()}")
}

// Returns a multiple's total and its quotient by the original, or else why it was refused.
fn described_multiple(unrounded: WideAccumulator, factor: F64) -> Text {
  multiple = unrounded.multiplied_by(factor) catch e { return e.name }
  "{multiple.total().bits()} {multiple.divided_by(unrounded).bits()}"
}

fn on_own_threads(
  count: Size,
  add_band: pure fn(edit WideAccumulator, Size, Size),
) -> WideAccumulator {
  filled = parallel.filled_by(bands, band => {
    var own = WideAccumulator.new()
    add_band(edit own, count * band / bands, count * (band + 1) / bands)
    own
  })

  var whole = WideAccumulator.new()
  for own in filled { whole.merge(own) }
  whole
}

fn main() {
  input = io.read_stdin()
  values = input.chunks(8).map(bytes => F64.from_bits(bytes.le64(0) else panic("a double is cut")))
  (left, right) = (values[..values.size / 2], values[values.size / 2..])

  var plain = WideAccumulator.new()
  for at in reverse 0..left.size { plain.add_product(right[at], left[at]) }

  Console.print("sum_products: {exact_sum.sum_products(left, right).bits()}")
  print_sum("accumulate_products", exact_sum.accumulate_products(left, right), left, plain)

  computed = exact_sum.accumulate_products_by(left.size, at => (left[at], right[at]))
  print_sum("accumulate_products_by", computed, left, plain)

  by_pairs = on_own_threads(left.size, (edit own, start, end) => {
    for at in start..end { own.add_product(left[at], right[at]) }
  })

  print_sum("add_product", by_pairs, left, plain)

  by_lists = on_own_threads(left.size, (edit own, start, end) => {
    own.add_products(left[start..end], right[start..end]) catch _ { panic("the lists are as long") }
  })

  print_sum("add_products", by_lists, left, plain)

  for factor in [-1.0, 4.1e6, 0.1, -1e-300, 1e300] {
    of_values = exact_sum.accumulate(left).multiplied_by(factor).total().bits()
    Console.print("multiplied_by: {of_values} {described_multiple(computed, factor)}")
  }
}
