import sim
import ./model
import ./samples { Mix }

test "a sum is multiplied before it's rounded, and the original stays" {
  original = accumulate([1.0, two_to(-53)])
  expect original.multiplied_by(3.0).total() == 3.0 + two_to(-51)
  expect original.total() == 1.0

  var budget = products_of([(1.0 + two_to(-52), 1.0 - two_to(-52))]).multiplied_by(900.0)
  budget.add(-900.0)
  expect budget.total() == -900.0 * two_to(-104)
}

test "three factors can come in any order" {
  var budget = products_of([(0.1, 0.2)]).multiplied_by(0.3)
  budget.subtract(products_of([(0.3, 0.2)]).multiplied_by(0.1))
  expect budget.sign() == :zero
}

test "each cell can have a third factor of its own" {
  var budget = products_of([(0.1, 0.2)]).multiplied_by(0.3)
  budget.merge(products_of([(0.7, 0.9)]).multiplied_by(1.1))
  expect budget.total() == 0.6990000000000001
  budget.add_products([-0.020000000000000004, -0.63], [0.3, 1.1])
  expect budget.total() == -3.22519788653608e-17
}

test "a budget with a density, a specific heat and a time step balances" {
  volumes = [4e15, 3e15]
  var change = accumulate_products(volumes, [12.75, 4.75])
  change.subtract(accumulate_products(volumes, [12.5, 4.75]))

  var budget = change.multiplied_by(1025.0).multiplied_by(4000.0)
  expect budget.total() == 4.1e21
  budget.subtract(products_of([(5e13, 82.0)]).multiplied_by(1e6))
  expect budget.sign() == :zero
  budget.add(-0.25)
  expect budget.total() == -0.25
}

test "a multiple is totalled, divided and merged like any other sum" {
  original = accumulate([0.1, 0.2, 0.3])
  expect original.multiplied_by(3.0).total() == 1.8
  expect 3.0 * original.total() == 1.7999999999999998
  expect original.multiplied_by(0.7).divided_by(original) == 0.7

  var both = original.multiplied_by(-1.0)
  both.merge(original)
  expect both.sign() == :zero
}

// Returns the multiple of a sum of plain values, held in each kind of accumulator.
fn multiples_of(values: [F64], factor: F64) -> List<WideAccumulator> {
  wide = products_of(values.map(value => (value, 1.0)))
  [accumulate(values).multiplied_by(factor), wide.multiplied_by(factor)]
}

test "a multiple that's zero totals +0" {
  for zero in multiples_of([-5.0], 0.0) + multiples_of([5.0], -0.0) + multiples_of([], -3.0) {
    expect zero.sign() == :zero and zero.total().bits() == 0
  }
}

fn expect_multiple(values: [F64], factor: F64, expected: F64) {
  for multiple in multiples_of(values, factor) { expect multiple.total().bits() == expected.bits() }
}

test "a multiple follows the rule for a product's infinities and NaN" {
  expect_multiple([infinity], -2.0, -infinity)
  expect_multiple([-5.0], infinity, -infinity)
  expect_multiple([infinity], 0.0, F64.nan())
  expect_multiple([1.0, -1.0], infinity, F64.nan())
  expect_multiple([5.0], F64.nan(), F64.nan())
  expect_multiple([F64.nan()], 0.0, F64.nan())
}

test "in that rule, a sum counts as what it holds, and not as its total" {
  expect products_of([(-smallest, smallest)]).multiplied_by(infinity).total() == -infinity
  expect products_of([(largest, largest)]).multiplied_by(0.0).sign() == :zero
}

test "an infinite sum is never refused for its finite part" {
  infinite = products_of([(largest, largest), (smallest, smallest), (1.0, infinity)])
  expect infinite.multiplied_by(each(largest, smallest)).total() == infinity
}

test "a multiple that can't be held is refused, and never rounded" {
  expect products_of([(smallest, smallest)]).multiplied_by(0.5) fails :too_fine
  expect products_of([(1.0, 1.0), (smallest, smallest)]).multiplied_by(1.5) fails :too_fine
  expect products_of([(largest, largest)]).multiplied_by(each(1e30, -1e30)) fails :too_large
}

test "but one that only just fits is held" {
  expect holds_products_of(products_of([(smallest, 2.0 * smallest)]).multiplied_by(1.5), [
    (smallest, 3.0 * smallest),
  ])
  expect holds_products_of(products_of([(smallest, 1.0)]).multiplied_by(smallest), [
    (smallest, smallest),
  ])

  sign = each(1.0, -1.0)
  var budget = products_of([(largest, largest)]).multiplied_by(sign * two_to(89))
  budget.subtract(largest_product_doubled(sign, 89))
  expect budget.sign() == :zero
}

expect "{DoesNotFit.too_fine}" == "a multiple of an exact sum has a bit below 2^-2148"

expect "{DoesNotFit.too_large}"
  == "a multiple of an exact sum is over 2^89 times the largest product"

test "a large sum can decay by 0.99 forty times, and is then refused" {
  var tracer = products_of([(4e15, 12.3)])
  for _ in 0..40 { tracer = tracer.multiplied_by(0.99) }
  expect tracer.total() == 3.291341052162827e16
  expect tracer.multiplied_by(0.99) fails :too_fine
}

test "it can go on decaying if each step starts from its total" {
  var tracer = products_of([(4e15, 12.3)])
  for _ in 0..1000 { tracer = accumulate([tracer.total()]).multiplied_by(0.99) }
  expect tracer.total() == 2124025372604.3662
}

test "or if it only starts from its total when a step is refused" {
  var tracer = products_of([(4e15, 12.3)]), refused = List<Int>()
  for step in 1..=1000 {
    tracer = tracer.multiplied_by(0.99) catch _ {
      refused.push(step)
      accumulate([tracer.total()]).multiplied_by(0.99)
    }
  }

  expect refused == List.filled_by(24, at => 41 * (at + 1))
  expect tracer.total() == 2124025372604.3665
}

test "near the limit, the order of the factors decides whether a step is refused" {
  finest = products_of([(smallest, smallest)])
  expect finest.multiplied_by(2.0).multiplied_by(0.5).divided_by(finest) == 1.0
  expect finest.multiplied_by(0.5) fails :too_fine
}

test "one tiny product is enough to have a multiple refused" {
  squares = products_of([(2.0, 2.0), (1e-300, 1e-300)])
  expect squares.multiplied_by(0.1) fails :too_fine
  expect squares.total() == 4.0
}

test "even the fullest plain sum can be multiplied by any double" {
  var full = accumulate([each(largest, -largest)])
  for _ in 0..75 { full.merge(copy full) }
  full.add(smallest)

  factor = each(largest, -largest, smallest)
  expect full.multiplied_by(factor).divided_by(full) == factor
}

fn expect_as_the_model(pairs: [Pair], factor: F64) {
  original = products_of(pairs)
  if original.kind == :finite and factor.is_finite() {
    exact = model.finer_units_in_multiple(pairs, factor)
    if exact.shr(1074).shl(1074) != exact {
      expect original.multiplied_by(factor) fails :too_fine
      return
    }

    if not (exact.shr(1074 + 4224).to_int() is some(high) and -1 << 61 <= high <= 1 << 61) {
      expect original.multiplied_by(factor) fails :too_large
      return
    }
  }

  expect original.multiplied_by(factor).total().bits() == model.multiple(pairs, factor).bits()
}

test "any multiple agrees with the model" (pairs: List<Pair>, factor: F64) {
  expect_as_the_model(pairs, factor)
}

test "so does any odd multiple of an odd product" {
  factor = each(odd_factors)
  for pair in odd_pairs() { expect_as_the_model([pair], factor) }
}

test "a plain sum's multiple holds each value's product" (mix: Mix, count: u8, seed: Int) {
  values = samples.values(mix, count, seed)
  for factor in samples.values(:any_finite, 3, ~seed) {
    pairs = values.map(value => (value, factor))
    for multiple in multiples_of(values, factor) { expect holds_products_of(multiple, pairs) }
  }
}

test "a sum times 1 is the same, and times -1 is its opposite" (mix: Mix, count: u8, seed: Int) {
  pairs = samples.pairs(mix, count, seed)
  original = products_of(pairs)
  expect holds_products_of(original.multiplied_by(1.0), pairs)
  expect holds_products_of(original.multiplied_by(-1.0), pairs.map(((a, b)) => (a, -b)))
}

test "multiplying allocates nothing, even when it's refused" {
  (plain, factor) = (accumulate([0.1, smallest]), each(0.3, smallest, infinity))
  allocated = sim.bytes_allocated(() => {
    _ = plain.multiplied_by(factor).multiplied_by(factor) catch _ {}
  })

  expect allocated == 0
}

// These have the lowest last bit, and about the largest size, of any from 1e-40 to 1e40.
test "a product times eight constants of any physical size fits, as README.md says" {
  factor = F64.from_bits(each(1e-40, 1e40).bits() | 1)
  var multiple = products_of([(factor, factor)])
  for _ in 0..8 {
    next = multiple.multiplied_by(factor)
    expect next.divided_by(multiple) == factor
    multiple = next
  }
}
