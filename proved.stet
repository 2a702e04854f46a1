// The promises in README.md that take more than one call, or that are stated in a caller's terms.

part proofs/proved

import ./doubles { magnitude_in, magnitudes_rise, units_in, units_in_finite }
import ./exact_sum {
  Accumulator, DoesNotFit, Sign, UnequalLengths, WideAccumulator, accumulate, accumulate_by,
  accumulate_products, accumulate_products_by, is_sum_of, is_sum_of_products, is_wide_total_of, sum,
}
import ./held { Held, paired }
import ./kind
import ./limbs
import ./ratio_rounding { is_nearest_ratio }
import ./rounding
import ./tally { Tally }

// The rule for infinities and NaN, and the rounding of any other sum.
pub fn sum_by_the_rules(values: [F64]) -> F64 {
  spec has_plus = values.any(value => value == F64.infinity())
  spec has_minus = values.any(value => value == -F64.infinity())
  spec is_nan = values.any(value => value.is_nan()) or (has_plus and has_minus)
  claim result.is_nan() == is_nan
  claim if has_plus and not is_nan { result == F64.infinity() }
  claim if has_minus and not is_nan { result == -F64.infinity() }
  claim if values.all(value => value.is_finite()) {
    rounding.rounds_to(values.sum(value => units_in_finite(value)), result.bits())
  }

  sum(values)
}

// Shuffling the values changes no bit of the total.
pub fn sums_have_the_same_bits(a: [F64], b: [F64]) -> Bool {
  claim if is_permutation(a, b) { result }

  (first, second) = (sum(a), sum(b))
  proof if is_permutation(a, b) { tally.only_one_total_is_right(first, second, Held.of_all(a)) }

  first.bits() == second.bits()
}

// Nor does sharing them out, whichever call each share is given to.
pub fn total_of_shares(one: F64, row: [F64], shared: [F64], computed: [F64]) -> F64 {
  spec values = [one] + row + shared + computed
  claim is_sum_of(result, values)

  var whole = Accumulator.new()
  whole.add(one)
  whole.add_all(row)
  whole.merge(accumulate(shared))
  whole.merge(accumulate_by(computed.size, at => computed[at]))

  // Each call joins one more list to those before it.
  proof held.lists_join([one], row)
  proof held.lists_join([one] + row, shared)
  proof held.lists_join([one] + row + shared, computed)  // The last call is like the others.
  whole.total()
}

// Water that only moves never shows as a leak.
pub fn leak_between(before: [F64], after: [F64]) -> F64 {
  claim if is_permutation(before, after) and before.all(value => value.is_finite()) {
    result.bits() == 0
  }

  // However small a real leak is, it never shows as zero.
  claim if result == 0.0 {
    before.sum(value => units_in_finite(value)) == after.sum(value => units_in_finite(value))
  }

  var change = accumulate(after)
  change.subtract(accumulate(before))
  change.total()
}

// Subtracting a sum is the same as adding the negation of each of its values.
pub fn total_without(added: [F64], taken: [F64]) -> F64 {
  spec values = added + taken.map(value => -value)
  claim is_sum_of(result, values)

  var whole = accumulate(added)
  whole.subtract(accumulate(taken))
  proof negations_cancel(taken)
  whole.total()
}

proof fn negations_cancel(values: [F64]) {
  claim Held.of_all(values.map(value => -value)).units == -Held.of_all(values).units

  prove every value in values { units_in_finite(-value) == -units_in_finite(value) }
}

// A share of computed values allocates nothing, unless the caller's function does.
pub fn computed_share(values: [F64], start: Size, end: Size) -> Tally {
  require start <= end <= values.size
  claim never allocates
  claim never panics except [limbs.out_of_range]
  claim terminates

  exact_sum.tally_by(start, end, at => values[at])
}

// Shuffling the pairs changes no bit of the total.
pub fn products_have_the_same_bits(a: [(F64, F64)], b: [(F64, F64)]) -> Bool {
  claim if is_permutation(a, b) { result }

  (first, second) = (total_of_pairs(a), total_of_pairs(b))
  proof if is_permutation(a, b) {
    only_one_wide_total_is_right(first, second, Held.of_products(a))
  }

  first.bits() == second.bits()
}

fn total_of_pairs(pairs: [(F64, F64)]) -> F64 {
  claim is_sum_of_products(result, pairs)

  accumulate_products_by(pairs.size, at => pairs[at]).total()
}

// Nor does swapping the factors of any of them.
pub proof fn factors_can_swap(a: [(F64, F64)], b: [(F64, F64)]) {
  require a.size == b.size
  require every at in 0..a.size {
    identical(a[at], b[at]) or identical(a[at], (b[at].1, b[at].0))
  }

  claim Held.of_products(a) == Held.of_products(b)

  if a.size > 0 { factors_can_swap(a[..a.size - 1], b[..b.size - 1]) }
}

proof fn only_one_wide_total_is_right(a: F64, b: F64, exact: Held) {
  require is_wide_total_of(a, exact), is_wide_total_of(b, exact)
  claim a.bits() == b.bits()

  sign = if exact.units < 0 { 1 << 63 } else { 0 }
  if exact.kind == :finite and a.bits() != b.bits() {
    magnitudes_rise(min(a.bits(), b.bits()) - sign, max(a.bits(), b.bits()) - sign)
  }
}

// Plain values total just what they do in an Accumulator.
pub fn wide_total_of_values(one: F64, row: [F64], shared: [F64]) -> F64 {
  claim is_sum_of(result, [one] + row + shared)

  var whole = WideAccumulator.new()
  whole.add(one)
  whole.add_all(row)
  whole.merge(accumulate(shared))
  proof held.lists_join([one], row)
  proof held.lists_join([one] + row, shared)
  whole.total()
}

// A budget of finite numbers has the sign of its true leak, however small that is.
pub fn sign_of_leak(capacities: [F64], before: [F64], after: [F64], fluxes: [F64]) -> Sign
    fails UnequalLengths {
  require capacities.size == before.size, capacities.size == after.size
  require are_finite(capacities), are_finite(before), are_finite(after), are_finite(fluxes)

  spec leak = heat_in(capacities, after)
    - heat_in(capacities, before)
    - fluxes.sum(flux => units_in_finite(flux)) * (1 << 1074)
  claim succeeds
    and result == if leak < 0 { :negative } else if leak > 0 { :positive } else { :zero }

  var budget = WideAccumulator.new()
  budget.add_products(capacities, after)
  budget.subtract(accumulate_products(capacities, before))
  budget.subtract(accumulate(fluxes))
  proof finite_products(capacities, before)
  proof finite_products(capacities, after)
  budget.sign()
}

// So does one with constants in it, unless it's refused. They never make a leak or hide one.
pub fn sign_of_leak_with_constants(
  volumes: [F64],
  warming: [F64],
  capacity: F64,
  fluxes: [F64],
  step: F64,
) -> Sign fails UnequalLengths | DoesNotFit {
  require volumes.size == warming.size, capacity.is_finite(), step.is_finite()
  require are_finite(volumes), are_finite(warming), are_finite(fluxes)

  spec leak = heat_in(volumes, warming) * units_in_finite(capacity)
    - fluxes.sum(flux => units_in_finite(flux)) * (1 << 1074) * units_in_finite(step)
  claim if succeeds {
    result == if leak < 0 { :negative } else if leak > 0 { :positive } else { :zero }
  }

  var budget = accumulate_products(volumes, warming).multiplied_by(capacity)
  budget.subtract(accumulate(fluxes).multiplied_by(step))
  proof finite_products(volumes, warming)
  budget.sign()
}

// A sum times 1 is the same, and times -1 is its opposite. Within the room, neither is refused.
pub fn same_or_opposite(original: WideAccumulator, is_opposite: Bool) -> WideAccumulator
    fails DoesNotFit {
  spec expected = if is_opposite { original.held().negated() } else { original.held() }
  claim if limbs.has_room_for(original.held().units, limbs.wide_top) { succeeds }
  claim if succeeds { result.held().kind == expected.kind }
  claim if succeeds and expected.kind == :finite { result.held().units == expected.units }

  if is_opposite { original.multiplied_by(-1.0) } else { original.multiplied_by(1.0) }
}

// With finite values and finite positive weights, a mean never lies outside its values.
pub fn mean_between(weights: [F64], values: [F64], low: F64, high: F64) -> F64
    fails UnequalLengths {
  require weights.size == values.size, values.size > 0, are_finite(weights), are_finite(values)
  require every weight in weights { weight > 0.0 }
  require every value in values { low <= value <= high }
  claim succeeds and low <= result <= high

  mean = accumulate_products(weights, values).divided_by(accumulate(weights))
  proof {
    (heat, weight) = (heat_in(weights, values), weight_in(weights))
    finite_products(weights, values)
    heat_is_between(weights, values, low, high)
    prove Held.of_all(weights) == Held { units: weight, kind: :finite }
    ratio_rounding.units_cancel(
      heat.abs(),
      weight,
      mean.bits() - if heat < 0 { 1 << 63 } else { 0 },
    )
    prove low <= values[0] <= high
    mean_stops_at(low, heat, weight, mean)
    mean_stops_at(high, heat, weight, mean)
  }

  mean
}

fn are_finite(values: [F64]) -> Bool { values.all(value => value.is_finite()) }

spec fn heat_in(weights: [F64], values: [F64]) -> Int {
  require weights.size == values.size

  range_list(0, values.size).sum(at => units_in_finite(weights[at]) * units_in_finite(values[at]))
}

proof fn finite_products(weights: [F64], values: [F64]) {
  require weights.size == values.size, are_finite(weights), are_finite(values)
  claim Held.of_products(paired(weights, values))
    == Held { units: heat_in(weights, values), kind: :finite }
}

// A share of computed products allocates nothing, unless the caller's function does.
pub fn computed_products(pairs: [(F64, F64)], start: Size, end: Size) -> WideAccumulator {
  require start <= end <= pairs.size
  claim never allocates
  claim never panics except [limbs.out_of_range]
  claim terminates

  exact_sum.products_by(start, end, at => pairs[at])
}
