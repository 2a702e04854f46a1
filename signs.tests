test "a sum that's too small for any double still has a sign" {
  expect products_of([(smallest, 0.5)]).sign() == :positive
  expect products_of([(-smallest, smallest)]).sign() == :negative
  expect products_of([(-0.0, 5.0)]).sign() == :zero
  expect products_of([(largest, largest), (-smallest, smallest), (-largest, largest)]).sign()
    == :negative
}

test "an infinity has its own sign, and NaN has none" {
  expect products_of([(0.0, infinity)]).sign() == :nan
  expect products_of([(-2.0, infinity), (1e200, 1e200)]).sign() == :negative
  expect products_of([(2.0, infinity), (-1e200, 1e200)]).sign() == :positive
}

test "a plain sum has a sign too" {
  expect Accumulator.new().sign() == :zero
  expect accumulate([-0.0, 1.0, -1.0]).sign() == :zero
  expect accumulate([largest, -smallest, -largest]).sign() == :negative
  expect accumulate(List.filled(100, smallest)).sign() == :positive
  expect accumulate([-infinity, 1.0]).sign() == :negative
  expect accumulate([-infinity, infinity]).sign() == :nan
}
