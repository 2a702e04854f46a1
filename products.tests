import sim
import ./model
import ./samples { Mix }

fn factors_of(pairs: [Pair]) -> (List<F64>, List<F64>) {
  (pairs.map(pair => pair.0), pairs.map(pair => pair.1))
}

// Returns the sum of the products, by each way of adding them.
fn every_way(pairs: [Pair]) -> List<WideAccumulator> {
  (left, right) = factors_of(pairs)
  var by_lists = WideAccumulator.new()
  by_lists.add_products(left, right)
  [
    products_of(pairs),
    by_lists,
    accumulate_products(right, left),
    accumulate_products_by(pairs.size, at => pairs[pairs.size - 1 - at]),
  ]
}

fn expect_total(pairs: [Pair], expected: F64) {
  (left, right) = factors_of(pairs)
  expect sum_products(left, right).bits() == expected.bits()
  for way in every_way(pairs) { expect way.total().bits() == expected.bits() }
}

test "a product isn't rounded" {
  var budget = products_of([(1.0 + two_to(-52), 1.0 - two_to(-52))])
  budget.add(-1.0)
  expect budget.total() == -two_to(-104)
  expect_total([(1.0 + two_to(-52), 1.0 - two_to(-52)), (-1.0, 1.0)], -two_to(-104))
}

test "products far above the largest double are kept whole" {
  expect_total([(1e200, 1e200), (-1e200, 1e200), (3.0, 0.5)], 1.5)
  expect_total([(1e200, 1e200)], infinity)
  expect_total([(largest, largest), (smallest, 1.0), (largest, -largest)], smallest)
}

test "so are products far below the smallest, and a zero total keeps their sign" {
  expect_total([(smallest, 0.5)], 0.0)
  expect_total([(smallest, 0.5), (smallest, smallest)], smallest)
  expect_total([(-smallest, smallest)], -0.0)
  expect_total([(-0.0, 5.0)], 0.0)
  expect_total([(-smallest, smallest), (smallest, smallest)], 0.0)
  expect_total([], 0.0)
}

test "products follow the rule for infinities and NaN" {
  expect_total([(0.0, infinity)], F64.nan())
  expect_total([(-2.0, infinity), (1e200, 1e200)], -infinity)
  expect_total([(smallest, infinity), (-infinity, -infinity)], infinity)
  expect_total([(smallest, infinity), (infinity, -smallest)], F64.nan())
}

test "any two odd products agree with the model" {
  first = each(odd_pairs())
  for second in odd_pairs() {
    expect products_of([first, second]).total().bits()
      == model.sum_of_products([first, second]).bits()
  }
}

// The processor also rounds a product and a value once. Only its exact zeros can be negative.
test "a product and a value total what a fused multiply-add gives" (mix: Mix, seed: Int) {
  for (a, b) in samples.pairs(mix, 40, seed) {
    for value in [0.0, a, -(a * b).clamp(-largest, largest)] {
      var budget = products_of([(a, b)])
      budget.add(value)
      expect budget.total() == a.mul_add(b, value)
    }
  }
}

test "any pairs agree with the model" (pairs: List<Pair>) {
  expect_total(pairs, model.sum_of_products(pairs))
}

test "a long run of products loses no bit" {
  pairs = samples.pairs(each(Mix.all), 3000, 1)
  for way in every_way(pairs) { expect holds_products_of(way, pairs) }
  expect_total(pairs, model.sum_of_products(pairs))
}

test "products go into the right place, at every position" {
  sign = each(1.0, -1.0)
  all_ones = 2.0.nextafter(0.0)
  for power in -2148..=2046 {
    pair = ((sign * all_ones).ldexp(power / 2), all_ones.ldexp(power - power / 2))
    expect holds_products_of(products_of([pair]), [pair])
  }
}

test "a count of 0 asks for no pair" {
  empty = accumulate_products_by(0, _ => panic("there are no pairs"))
  expect empty.total().bits() == 0 and empty.sign() == :zero
}

test "lists of different lengths are refused, and nothing is added" {
  (three, two) = ([1.0, 2.0, 3.0], [4.0, 5.0])
  expect sum_products(three, two) fails UnequalLengths { left: 3, right: 2 }
  expect accumulate_products(two, three) fails UnequalLengths { left: 2, right: 3 }
  expect accumulate_products([], two) fails UnequalLengths { left: 0, right: 2 }

  var budget = products_of([(smallest, smallest)])
  expect budget.add_products(three, two) fails UnequalLengths { left: 3, right: 2 }
  expect budget.add_products(two, three) fails UnequalLengths { left: 2, right: 3 }
  expect holds_products_of(budget, [(smallest, smallest)])
}

expect "{UnequalLengths { left: 3, right: 2 }}" == "can't pair a list of 3 values with a list of 2"

// Each product is 2^80 - i^2, which no double can hold.
test "pairs that are shared among threads are each added once" {
  count = each(2 * min_share - 1, 2 * min_share, 3 * min_share + 2)
  left = List.filled_by(count, at => F64((1 << 40) + at))
  right = List.filled_by(count, at => F64((1 << 40) - at))
  var budget = accumulate_products(left, right)
  budget.add_product(-F64(count), two_to(80))
  squares = (count - 1) * count * (2 * count - 1) / 6
  expect budget.total() == -F64(squares)
  budget.add_all([F64(squares - squares % 1024), F64(squares % 1024)])
  expect budget.sign() == :zero
}

test "infinite products in different shares meet" {
  var left = List.filled(2 * min_share + 1, 0.5)
  right = List.filled(left.size, -2.0)
  expect sum_products(left, right) == -F64(left.size)
  left[0] = infinity
  expect sum_products(left, right) == -infinity
  left[2 * min_share] = -infinity
  expect sum_products(left, right).is_nan()
}

fn allocated_for(count: Size) -> Int {
  values = samples.values(:any_finite, count, 9)
  sim.bytes_allocated(() => { _ = sum_products(values, values) })
}

test "products that stay on one thread allocate nothing" {
  expect allocated_for(each(1, 2 * min_share - 1)) == 0
}

// A share's sum is twice the size of a plain one's.
test "products that are shared among threads allocate a few kilobytes, and nothing for each pair" {
  allocated = allocated_for(2 * min_share)
  expect allocated <= 2 * 4096
  expect allocated_for(3 * min_share - 1) == allocated
}
