import ./model
import ./samples { Mix }

const two_to_53 = 9007199254740992.0

test "a quotient is rounded once" {
  heat = products_of([(1.0, 0.1); 3])
  capacity = accumulate([1.0; 3])
  expect heat.divided_by(capacity) == 0.1
  expect heat.total() / capacity.total() == 0.10000000000000002

  var tie = products_of([(3.0, two_to_53)])
  tie.add(3.0)
  expect tie.divided_by(accumulate([3.0])) == two_to_53
  tie.add_product(smallest, smallest)
  expect tie.divided_by(accumulate([3.0])) == two_to_53 + 2.0
}

test "a sum that would total infinity or zero divides exactly" {
  expect products_of([(1e200, 1e200)]).divided_by(accumulate([1e200])) == 1e200
  expect products_of([(smallest, smallest)]).divided_by(products_of([(smallest, 2.0 * smallest)]))
    == 0.5
  expect accumulate([largest, largest]).divided_by(accumulate([4.0])) == largest / 2.0
  expect accumulate([smallest]).divided_by(products_of([(smallest, 0.25)])) == 4.0
}

test "zeros and infinities divide as in IEEE 754" {
  empty = WideAccumulator.new()
  expect products_of([(-smallest, smallest)]).divided_by(empty) == -infinity
  expect empty.divided_by(empty).is_nan()
  expect empty.divided_by(accumulate([-3.0])).bits() == (-0.0).bits()
  expect products_of([(1e200, 1e200)]).divided_by(accumulate([infinity])).bits() == 0
}

const odd_values = [
  0.0,
  -0.0,
  smallest,
  -smallest,
  3.0,
  -0.1,
  largest,
  -largest,
  infinity,
  -infinity,
  F64.nan(),
]

fn expect_as_the_processor(a: F64, b: F64) {
  (above, below) = (products_of([(a, 1.0)]), products_of([(1.0, b)]))
  expected = ((a + 0.0) / (b + 0.0)).bits()  // Adding 0 turns -0 into +0.
  expect above.divided_by(below).bits() == expected
  expect above.divided_by(accumulate([b])).bits() == expected
  expect accumulate([a]).divided_by(below).bits() == expected
  expect accumulate([a]).divided_by(accumulate([b])).bits() == expected
}

test "sums of one odd value divide as the processor's doubles do" {
  for a in odd_values {
    for b in odd_values { expect_as_the_processor(a, b) }
  }
}

test "so do sums of any one value" (mix: Mix, seed: Int) {
  for (a, b) in samples.pairs(mix, 20, seed) { expect_as_the_processor(a, b) }
}

test "any quotient agrees with the model" (above: List<Pair>, below: List<Pair>) {
  expect products_of(above).divided_by(products_of(below)).bits()
    == model.quotient(above, below).bits()
}

test "so does one of long sums" (mix: Mix, count: u8, seed: Int) {
  (above, below) = (samples.pairs(mix, count, seed), samples.pairs(mix, 9, seed))
  expect products_of(above).divided_by(products_of(below)).bits()
    == model.quotient(above, below).bits()
}

test "a mean never lies outside its values" (weight_mix: Mix, mix: Mix, count: u8, seed: Int) {
  weights =
    samples.values(weight_mix, Int(count) + 1, seed).map(weight => max(weight.abs(), smallest))
  values = samples.values(mix, weights.size, ~seed)
  heat = products_of(List.filled_by(weights.size, at => (weights[at], values[at])))
  mean = heat.divided_by(accumulate(weights))
  expect values.any(value => value <= mean) and values.any(value => value >= mean)

  // So a column with one temperature throughout has just that mean.
  uniform = products_of(weights.map(weight => (weight, values[0])))
  expect uniform.divided_by(accumulate(weights)) == values[0]
}
