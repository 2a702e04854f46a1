// The plain way to add, a value at a time straight into the limbs, for the tests to compare with.

import ./tally { Tally }

// This compares every bit that's held, and not just the 53 that a total shows.
pub fn holds_all_of(tally: Tally, values: [F64]) -> Bool {
  var expected = Tally.new()
  for value in values { expected.add(value) }

  var a = copy tally.units, b = copy expected.units
  a.settle()
  b.settle()
  tally.kind == expected.kind and a.row == b.row
}
