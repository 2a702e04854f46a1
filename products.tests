import sim
import tasks
import ./model
import ./samples { Mix }

fn factors_of(pairs: [Pair]) -> (List<F64>, List<F64>) {
  (pairs.map(pair => pair.0), pairs.map(pair => pair.1))
}

// Returns the sum of the products, by each way of adding them.
fn every_way(pairs: [Pair]) -> List<WideAccumulator> {
  (left, right) = factors_of(pairs)
  var by_lists = WideAccumulator.new()
  by_lists.add_products(left, right)
  [
    products_of(pairs),
    by_lists,
    accumulate_products(right, left),
    accumulate_products_by(pairs.size, at => pairs[pairs.size - 1 - at]),
  ]
}

fn expect_total(pairs: [Pair], expected: F64) {
  (left, right) = factors_of(pairs)
  expect sum_products(left, right).bits() == expected.bits()
  for way in every_way(pairs) { expect way.total().bits() == expected.bits() }
}

test "a product isn't rounded" {
  var budget = products_of([(1.0 + two_to(-52), 1.0 - two_to(-52))])
  budget.add(-1.0)
  expect budget.total() == -two_to(-104)
  expect_total([(1.0 + two_to(-52), 1.0 - two_to(-52)), (-1.0, 1.0)], -two_to(-104))
}

test "products far above the largest double are kept whole" {
  expect_total([(1e200, 1e200), (-1e200, 1e200), (3.0, 0.5)], 1.5)
  expect_total([(1e200, 1e200)], infinity)
  expect_total([(largest, largest), (smallest, 1.0), (largest, -largest)], smallest)
}

test "so are products far below the smallest, and a zero total keeps their sign" {
  expect_total([(smallest, 0.5)], 0.0)
  expect_total([(smallest, 0.5), (smallest, smallest)], smallest)
  expect_total([(-smallest, smallest)], -0.0)
  expect_total([(-0.0, 5.0)], 0.0)
  expect_total([(-smallest, smallest), (smallest, smallest)], 0.0)
  expect_total([], 0.0)
}

test "products follow the rule for infinities and NaN" {
  expect_total([(0.0, infinity)], F64.nan())
  expect_total([(-2.0, infinity), (1e200, 1e200)], -infinity)
  expect_total([(smallest, infinity), (-infinity, -infinity)], infinity)
  expect_total([(smallest, infinity), (infinity, -smallest)], F64.nan())
}

const odd_factors = [
  0.0,
  -0.0,
  smallest,
  -smallest,
  1.5,
  largest,
  -largest,
  infinity,
  -infinity,
  F64.nan(),
]

fn odd_pairs() -> List<Pair> { odd_factors.flat_map(a => odd_factors.map(b => (a, b))) }

test "any two odd products agree with the model" {
  first = each(odd_pairs())
  for second in odd_pairs() {
    expect products_of([first, second]).total().bits()
      == model.sum_of_products([first, second]).bits()
  }
}

// The processor also rounds a product and a value once. Only its exact zeros can be negative.
test "a product and a value total what a fused multiply-add gives" (mix: Mix, seed: Int) {
  for (a, b) in samples.pairs(mix, 40, seed) {
    for value in [0.0, a, -(a * b).clamp(-largest, largest)] {
      var budget = products_of([(a, b)])
      budget.add(value)
      expect budget.total() == a.mul_add(b, value)
    }
  }
}

test "any pairs agree with the model" (pairs: List<Pair>) {
  expect_total(pairs, model.sum_of_products(pairs))
}

test "a long run of products loses no bit" {
  pairs = samples.pairs(each(Mix.all), 3000, 1)
  for way in every_way(pairs) { expect holds_products_of(way, pairs) }
  expect_total(pairs, model.sum_of_products(pairs))
}

test "products go into the right place, at every position" {
  sign = each(1.0, -1.0)
  all_ones = 2.0.nextafter(0.0)
  for power in -2148..=2046 {
    pair = ((sign * all_ones).ldexp(power / 2), all_ones.ldexp(power - power / 2))
    expect holds_products_of(products_of([pair]), [pair])
  }
}

test "a sum of plain values is merged in and subtracted with no rounding" {
  plain = accumulate([1.0, two_to(-53)])
  tiny = products_of([(smallest, smallest)])
  expect plain.total() == 1.0

  var both = WideAccumulator.new()
  both.merge(plain)
  both.merge(tiny)
  expect both.total() == 1.0 + two_to(-52)
  both.subtract(tiny)
  expect both.total() == 1.0
  both.subtract(plain)
  expect holds_products_of(both, [])
}

test "subtracting a sum turns its infinities round" {
  var budget = products_of([(2.0, infinity)])
  budget.subtract(accumulate([-infinity]))
  budget.subtract(products_of([(-smallest, infinity)]))
  expect budget.total() == infinity
  budget.subtract(accumulate([infinity]))
  expect budget.total().is_nan()
}

test "plain values total what they do in an Accumulator" (values: List<F64>) {
  var wide = WideAccumulator.new()
  wide.add_all(values)
  expect wide.total().bits() == sum(values).bits()
}

test "an infinity at the end of a list meets a sum's products, on either side of a batch" {
  var values = List.filled(each(79, 80), 1.0)
  values[values.size - 1] = -infinity
  var finite = products_of([(2.0, 3.0)]), infinite = products_of([(2.0, infinity)])
  finite.add_all(values)
  infinite.add_all(values)
  expect finite.total() == -infinity
  expect infinite.total().is_nan()
}

type Call = add | add_all | add_product | merge | merge_plain | subtract | subtract_plain

test "any calls in any order lose nothing" (calls: List<(Call, u8)>, mix: Mix, seed: Int) {
  var budget = WideAccumulator.new(), added = List<Pair>()
  for (call, count) in calls.first_items(12) {
    pairs = samples.pairs(mix, count, seed)
    values = pairs.map(((a, _)) => a)
    match call {
      :add => for value in values { budget.add(value) }
      :add_all => budget.add_all(values)
      :add_product => for (a, b) in pairs { budget.add_product(b, a) }
      :merge => budget.merge(products_of(pairs))
      :merge_plain => budget.merge(accumulate(values))
      :subtract => budget.subtract(products_of(pairs.map(((a, b)) => (a, -b))))
      :subtract_plain => budget.subtract(accumulate(values.map(value => -value)))
    }

    is_plain = call is :add | :add_all | :merge_plain | :subtract_plain
    added.extend(if is_plain { values.map(value => (value, 1.0)) } else { pairs })
    expect holds_products_of(budget, added)
  }

  expect budget.total().bits() == model.sum_of_products(added).bits()
}

fn largest_product_doubled(sign: F64, times: Size) -> WideAccumulator {
  var huge = products_of([(sign * largest, largest)])
  for _ in 0..times { huge.merge(copy huge) }
  huge
}

test "there's room for 2^89 of the largest product, and beyond that it panics" {
  sign = each(1.0, -1.0)
  var budget = largest_product_doubled(sign, 89)
  expect budget.total() == sign * infinity
  budget.add_product(smallest, 3.0)
  budget.subtract(largest_product_doubled(sign, 89))
  expect budget.total() == 3.0 * smallest

  sim.allow_panics(1)
  expect tasks.isolated(() => largest_product_doubled(sign, 90)) fails tasks.StopReport { .. }
}

test "a count of 0 asks for no pair" {
  empty = accumulate_products_by(0, _ => panic("there are no pairs"))
  expect empty.total().bits() == 0 and empty.sign() == :zero
}

test "lists of different lengths are refused, and nothing is added" {
  (three, two) = ([1.0, 2.0, 3.0], [4.0, 5.0])
  expect sum_products(three, two) fails UnequalLengths { left: 3, right: 2 }
  expect accumulate_products(two, three) fails UnequalLengths { left: 2, right: 3 }
  expect accumulate_products([], two) fails UnequalLengths { left: 0, right: 2 }

  var budget = products_of([(smallest, smallest)])
  expect budget.add_products(three, two) fails UnequalLengths { left: 3, right: 2 }
  expect budget.add_products(two, three) fails UnequalLengths { left: 2, right: 3 }
  expect holds_products_of(budget, [(smallest, smallest)])
}

expect "{UnequalLengths { left: 3, right: 2 }}" == "can't pair a list of 3 values with a list of 2"

// Each product is 2^80 - i^2, which no double can hold.
test "pairs that are shared among threads are each added once" {
  count = each(2 * min_share - 1, 2 * min_share, 3 * min_share + 2)
  left = List.filled_by(count, at => F64((1 << 40) + at))
  right = List.filled_by(count, at => F64((1 << 40) - at))
  var budget = accumulate_products(left, right)
  budget.add_product(-F64(count), two_to(80))
  squares = (count - 1) * count * (2 * count - 1) / 6
  expect budget.total() == -F64(squares)
  budget.add_all([F64(squares - squares % 1024), F64(squares % 1024)])
  expect budget.sign() == :zero
}

test "infinite products in different shares meet" {
  var left = List.filled(2 * min_share + 1, 0.5)
  right = List.filled(left.size, -2.0)
  expect sum_products(left, right) == -F64(left.size)
  left[0] = infinity
  expect sum_products(left, right) == -infinity
  left[2 * min_share] = -infinity
  expect sum_products(left, right).is_nan()
}

fn allocated_for(count: Size) -> Int {
  values = samples.values(:any_finite, count, 9)
  sim.bytes_allocated(() => { _ = sum_products(values, values) })
}

test "products that stay on one thread allocate nothing" {
  expect allocated_for(each(1, 2 * min_share - 1)) == 0
}

// A share's sum is twice the size of a plain one's.
test "products that are shared among threads allocate a few kilobytes, and nothing for each pair" {
  allocated = allocated_for(2 * min_share)
  expect allocated <= 2 * 4096
  expect allocated_for(3 * min_share - 1) == allocated
}

test "a sum is multiplied before it's rounded, and the original stays" {
  original = accumulate([1.0, two_to(-53)])
  expect original.multiplied_by(3.0).total() == 3.0 + two_to(-51)
  expect original.total() == 1.0

  var budget = products_of([(1.0 + two_to(-52), 1.0 - two_to(-52))]).multiplied_by(900.0)
  budget.add(-900.0)
  expect budget.total() == -900.0 * two_to(-104)
}

test "three factors can come in any order" {
  var budget = products_of([(0.1, 0.2)]).multiplied_by(0.3)
  budget.subtract(products_of([(0.3, 0.2)]).multiplied_by(0.1))
  expect budget.sign() == :zero
}

test "each cell can have a third factor of its own" {
  var budget = products_of([(0.1, 0.2)]).multiplied_by(0.3)
  budget.merge(products_of([(0.7, 0.9)]).multiplied_by(1.1))
  expect budget.total() == 0.6990000000000001
  budget.add_products([-0.020000000000000004, -0.63], [0.3, 1.1])
  expect budget.total() == -3.22519788653608e-17
}

test "a budget with a density, a specific heat and a time step balances" {
  volumes = [4e15, 3e15]
  var change = accumulate_products(volumes, [12.75, 4.75])
  change.subtract(accumulate_products(volumes, [12.5, 4.75]))

  var budget = change.multiplied_by(1025.0).multiplied_by(4000.0)
  expect budget.total() == 4.1e21
  budget.subtract(products_of([(5e13, 82.0)]).multiplied_by(1e6))
  expect budget.sign() == :zero
  budget.add(-0.25)
  expect budget.total() == -0.25
}

test "a multiple is totalled, divided and merged like any other sum" {
  original = accumulate([0.1, 0.2, 0.3])
  expect original.multiplied_by(3.0).total() == 1.8
  expect 3.0 * original.total() == 1.7999999999999998
  expect original.multiplied_by(0.7).divided_by(original) == 0.7

  var both = original.multiplied_by(-1.0)
  both.merge(original)
  expect both.sign() == :zero
}

// Returns the multiple of a sum of plain values, held in each kind of accumulator.
fn multiples_of(values: [F64], factor: F64) -> List<WideAccumulator> {
  wide = products_of(values.map(value => (value, 1.0)))
  [accumulate(values).multiplied_by(factor), wide.multiplied_by(factor)]
}

test "a multiple that's zero totals +0" {
  for zero in multiples_of([-5.0], 0.0) + multiples_of([5.0], -0.0) + multiples_of([], -3.0) {
    expect zero.sign() == :zero and zero.total().bits() == 0
  }
}

fn expect_multiple(values: [F64], factor: F64, expected: F64) {
  for multiple in multiples_of(values, factor) { expect multiple.total().bits() == expected.bits() }
}

test "a multiple follows the rule for a product's infinities and NaN" {
  expect_multiple([infinity], -2.0, -infinity)
  expect_multiple([-5.0], infinity, -infinity)
  expect_multiple([infinity], 0.0, F64.nan())
  expect_multiple([1.0, -1.0], infinity, F64.nan())
  expect_multiple([5.0], F64.nan(), F64.nan())
  expect_multiple([F64.nan()], 0.0, F64.nan())
}

test "in that rule, a sum counts as what it holds, and not as its total" {
  expect products_of([(-smallest, smallest)]).multiplied_by(infinity).total() == -infinity
  expect products_of([(largest, largest)]).multiplied_by(0.0).sign() == :zero
}

test "an infinite sum is never refused for its finite part" {
  infinite = products_of([(largest, largest), (smallest, smallest), (1.0, infinity)])
  expect infinite.multiplied_by(each(largest, smallest)).total() == infinity
}

test "a multiple that can't be held is refused, and never rounded" {
  expect products_of([(smallest, smallest)]).multiplied_by(0.5) fails :too_fine
  expect products_of([(1.0, 1.0), (smallest, smallest)]).multiplied_by(1.5) fails :too_fine
  expect products_of([(largest, largest)]).multiplied_by(each(1e30, -1e30)) fails :too_large
}

test "a large sum can decay by 0.99 forty times, and is then refused" {
  var tracer = products_of([(4e15, 12.3)])
  for _ in 0..40 { tracer = tracer.multiplied_by(0.99) }
  expect tracer.total() == 3.291341052162827e16
  expect tracer.multiplied_by(0.99) fails :too_fine
}

test "it can go on decaying if each step starts from its total" {
  var tracer = products_of([(4e15, 12.3)])
  for _ in 0..1000 { tracer = accumulate([tracer.total()]).multiplied_by(0.99) }
  expect tracer.total() == 2124025372604.3662
}

test "or if it only starts from its total when a step is refused" {
  var tracer = products_of([(4e15, 12.3)]), refused = List<Int>()
  for step in 1..=1000 {
    tracer = tracer.multiplied_by(0.99) catch _ {
      refused.push(step)
      accumulate([tracer.total()]).multiplied_by(0.99)
    }
  }

  expect refused == List.filled_by(24, at => 41 * (at + 1))
  expect tracer.total() == 2124025372604.3665
}

test "near the limit, the order of the factors decides whether a step is refused" {
  finest = products_of([(smallest, smallest)])
  expect finest.multiplied_by(2.0).multiplied_by(0.5).divided_by(finest) == 1.0
  expect finest.multiplied_by(0.5) fails :too_fine
}

test "one tiny product is enough to have a multiple refused" {
  squares = products_of([(2.0, 2.0), (1e-300, 1e-300)])
  expect squares.multiplied_by(0.1) fails :too_fine
  expect squares.total() == 4.0
}

expect "{DoesNotFit.too_fine}" == "a multiple of an exact sum has a bit below 2^-2148"

expect "{DoesNotFit.too_large}"
  == "a multiple of an exact sum is over 2^89 times the largest product"

test "but one that only just fits is held" {
  expect holds_products_of(products_of([(smallest, 2.0 * smallest)]).multiplied_by(1.5), [
    (smallest, 3.0 * smallest),
  ])
  expect holds_products_of(products_of([(smallest, 1.0)]).multiplied_by(smallest), [
    (smallest, smallest),
  ])

  sign = each(1.0, -1.0)
  var budget = products_of([(largest, largest)]).multiplied_by(sign * two_to(89))
  budget.subtract(largest_product_doubled(sign, 89))
  expect budget.sign() == :zero
}

test "even the fullest plain sum can be multiplied by any double" {
  var full = accumulate([each(largest, -largest)])
  for _ in 0..75 { full.merge(copy full) }
  full.add(smallest)

  factor = each(largest, -largest, smallest)
  expect full.multiplied_by(factor).divided_by(full) == factor
}

fn expect_as_the_model(pairs: [Pair], factor: F64) {
  original = products_of(pairs)
  if original.kind == :finite and factor.is_finite() {
    exact = model.finer_units_in_multiple(pairs, factor)
    if exact.shr(1074).shl(1074) != exact {
      expect original.multiplied_by(factor) fails :too_fine
      return
    }

    if not (exact.shr(1074 + 4224).to_int() is some(high) and -1 << 61 <= high <= 1 << 61) {
      expect original.multiplied_by(factor) fails :too_large
      return
    }
  }

  expect original.multiplied_by(factor).total().bits() == model.multiple(pairs, factor).bits()
}

test "any multiple agrees with the model" (pairs: List<Pair>, factor: F64) {
  expect_as_the_model(pairs, factor)
}

test "so does any odd multiple of an odd product" {
  factor = each(odd_factors)
  for pair in odd_pairs() { expect_as_the_model([pair], factor) }
}

test "a plain sum's multiple holds each value's product" (mix: Mix, count: u8, seed: Int) {
  values = samples.values(mix, count, seed)
  for factor in samples.values(:any_finite, 3, ~seed) {
    pairs = values.map(value => (value, factor))
    for multiple in multiples_of(values, factor) { expect holds_products_of(multiple, pairs) }
  }
}

test "a sum times 1 is the same, and times -1 is its opposite" (mix: Mix, count: u8, seed: Int) {
  pairs = samples.pairs(mix, count, seed)
  original = products_of(pairs)
  expect holds_products_of(original.multiplied_by(1.0), pairs)
  expect holds_products_of(original.multiplied_by(-1.0), pairs.map(((a, b)) => (a, -b)))
}

test "multiplying allocates nothing, even when it's refused" {
  (plain, factor) = (accumulate([0.1, smallest]), each(0.3, smallest, infinity))
  allocated = sim.bytes_allocated(() => {
    _ = plain.multiplied_by(factor).multiplied_by(factor) catch _ {}
  })

  expect allocated == 0
}

// These have the lowest last bit, and about the largest size, of any from 1e-40 to 1e40.
test "a product times eight constants of any physical size fits, as README.md says" {
  factor = F64.from_bits(each(1e-40, 1e40).bits() | 1)
  var multiple = products_of([(factor, factor)])
  for _ in 0..8 {
    next = multiple.multiplied_by(factor)
    expect next.divided_by(multiple) == factor
    multiple = next
  }
}
