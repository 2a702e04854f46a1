import sim
import tasks
import ./model
import ./samples { Mix }

test "a sum of plain values is merged in and subtracted with no rounding" {
  plain = accumulate([1.0, two_to(-53)])
  tiny = products_of([(smallest, smallest)])
  expect plain.total() == 1.0

  var both = WideAccumulator.new()
  both.merge(plain)
  both.merge(tiny)
  expect both.total() == 1.0 + two_to(-52)
  both.subtract(tiny)
  expect both.total() == 1.0
  both.subtract(plain)
  expect holds_products_of(both, [])
}

test "subtracting a sum turns its infinities round" {
  var budget = products_of([(2.0, infinity)])
  budget.subtract(accumulate([-infinity]))
  budget.subtract(products_of([(-smallest, infinity)]))
  expect budget.total() == infinity
  budget.subtract(accumulate([infinity]))
  expect budget.total().is_nan()
}

test "plain values total what they do in an Accumulator" (values: List<F64>) {
  var wide = WideAccumulator.new()
  wide.add_all(values)
  expect wide.total().bits() == sum(values).bits()
}

test "an infinity at the end of a list meets a sum's products, on either side of a batch" {
  var values = List.filled(each(79, 80), 1.0)
  values[values.size - 1] = -infinity
  var finite = products_of([(2.0, 3.0)]), infinite = products_of([(2.0, infinity)])
  finite.add_all(values)
  infinite.add_all(values)
  expect finite.total() == -infinity
  expect infinite.total().is_nan()
}

type Call = add | add_all | add_product | merge | merge_plain | subtract | subtract_plain

test "any calls in any order lose nothing" (calls: List<(Call, u8)>, mix: Mix, seed: Int) {
  var budget = WideAccumulator.new(), added = List<Pair>()
  for (call, count) in calls.first_items(12) {
    pairs = samples.pairs(mix, count, seed)
    values = pairs.map(((a, _)) => a)
    match call {
      :add => for value in values { budget.add(value) }
      :add_all => budget.add_all(values)
      :add_product => for (a, b) in pairs { budget.add_product(b, a) }
      :merge => budget.merge(products_of(pairs))
      :merge_plain => budget.merge(accumulate(values))
      :subtract => budget.subtract(products_of(pairs.map(((a, b)) => (a, -b))))
      :subtract_plain => budget.subtract(accumulate(values.map(value => -value)))
    }

    is_plain = call is :add | :add_all | :merge_plain | :subtract_plain
    added.extend(if is_plain { values.map(value => (value, 1.0)) } else { pairs })
    expect holds_products_of(budget, added)
  }

  expect budget.total().bits() == model.sum_of_products(added).bits()
}

test "there's room for 2^89 of the largest product, and beyond that it panics" {
  sign = each(1.0, -1.0)
  var budget = largest_product_doubled(sign, 89)
  expect budget.total() == sign * infinity
  budget.add_product(smallest, 3.0)
  budget.subtract(largest_product_doubled(sign, 89))
  expect budget.total() == 3.0 * smallest

  sim.allow_panics(1)
  expect tasks.isolated(() => largest_product_doubled(sign, 90)) fails tasks.StopReport { .. }
}
