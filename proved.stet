// The promises in README.md that take more than one call, or that are stated in a caller's terms.

import ./doubles { units_in_finite }
import ./exact_sum { Accumulator, accumulate, accumulate_by, is_sum_of, sum }
import ./held { Held }
import ./kind
import ./limbs
import ./rounding
import ./tally { Tally }

// The rule for infinities and NaN, and the rounding of any other sum.
pub fn sum_by_the_rules(values: [F64]) -> F64 {
  spec has_plus = values.any(value => value == F64.infinity())
  spec has_minus = values.any(value => value == -F64.infinity())
  spec is_nan = values.any(value => value.is_nan()) or (has_plus and has_minus)
  claim result.is_nan() == is_nan
  claim if has_plus and not is_nan { result == F64.infinity() }
  claim if has_minus and not is_nan { result == -F64.infinity() }
  claim if values.all(value => value.is_finite()) {
    rounding.rounds_to(values.sum(value => units_in_finite(value)), result.bits())
  }

  sum(values)
}

// Shuffling the values changes no bit of the total.
pub fn sums_have_the_same_bits(a: [F64], b: [F64]) -> Bool {
  claim if is_permutation(a, b) { result }

  (first, second) = (sum(a), sum(b))
  proof if is_permutation(a, b) {
    tally.only_one_total_is_right(first, second, Held.of_all(a).units, Held.of_all(a).kind)
  }

  first.bits() == second.bits()
}

// Nor does sharing them out, whichever call each share is given to.
pub fn total_of_shares(one: F64, row: [F64], shared: [F64], computed: [F64]) -> F64 {
  spec values = [one] + row + shared + computed
  claim is_sum_of(result, values)

  var whole = Accumulator.new()
  whole.add(one)
  whole.add_all(row)
  whole.merge(accumulate(shared))
  whole.merge(accumulate_by(computed.size, at => computed[at]))

  // Each call joins one more list to those before it.
  proof held.lists_join([one], row)
  proof held.lists_join([one] + row, shared)
  proof held.lists_join([one] + row + shared, computed)
  whole.total()
}

// Water that only moves never shows as a leak.
pub fn leak_between(before: [F64], after: [F64]) -> F64 {
  claim if is_permutation(before, after) and before.all(value => value.is_finite()) {
    result.bits() == 0
  }

  // However small a real leak is, it never shows as zero.
  claim if result == 0.0 {
    before.sum(value => units_in_finite(value)) == after.sum(value => units_in_finite(value))
  }

  var change = accumulate(after)
  change.subtract(accumulate(before))
  change.total()
}

// Subtracting a sum is the same as adding the negation of each of its values.
pub fn total_without(added: [F64], taken: [F64]) -> F64 {
  spec values = added + taken.map(value => -value)
  claim is_sum_of(result, values)

  var whole = accumulate(added)
  whole.subtract(accumulate(taken))
  proof negations_cancel(taken)
  whole.total()
}

proof fn negations_cancel(values: [F64]) {
  claim Held.of_all(values.map(value => -value)).units == -Held.of_all(values).units

  prove every value in values { units_in_finite(-value) == -units_in_finite(value) }
}

// A share of computed values allocates nothing, unless the caller's function does.
pub fn computed_share(values: [F64], start: Size, end: Size) -> Tally {
  require start <= end <= values.size
  claim never allocates
  claim never panics except [limbs.out_of_range]
  claim terminates

  exact_sum.tally_by(start, end, at => values[at])
}
