// A slow and plain version, for the tests to compare with. It uses none of the package's code.

import big { Integer }

pub fn sum(values: [F64]) -> F64 {
  has_plus = values.any(value => value == F64.infinity())
  has_minus = values.any(value => value == -F64.infinity())
  if values.any(value => value.is_nan()) or (has_plus and has_minus) { return F64.nan() }
  if has_plus { return F64.infinity() }
  if has_minus { return -F64.infinity() }

  rounded(units_in_all(values))
}

pub fn sum_of_products(pairs: [(F64, F64)]) -> F64 {
  odd = odd_products(pairs)
  if not odd.is_empty() { return sum(odd) }
  divided(fine_units_in_all(pairs), Integer.from_int(1).shl(2148))
}

pub fn quotient(above: [(F64, F64)], below: [(F64, F64)]) -> F64 {
  if odd_products(above + below).is_empty() {
    return divided(fine_units_in_all(above), fine_units_in_all(below))
  }

  stand_in(above) / stand_in(below)
}

// Returns the total of a sum of products, times a factor.
pub fn multiple(pairs: [(F64, F64)], factor: F64) -> F64 {
  if not odd_products(pairs).is_empty() or not factor.is_finite() {
    return stand_in(pairs) * factor
  }

  divided(finer_units_in_multiple(pairs, factor), Integer.from_int(1).shl(3222))
}

// Returns a sum of finite products, times a finite factor, times 2^3222.
pub fn finer_units_in_multiple(pairs: [(F64, F64)], factor: F64) -> Integer {
  fine_units_in_all(pairs).mul(units_in(factor))
}

// Returns a sum's infinity or NaN if it has one, and otherwise -1, +0 or 1.
pub fn stand_in(pairs: [(F64, F64)]) -> F64 {
  odd = odd_products(pairs)
  if odd.is_empty() { F64(fine_units_in_all(pairs).sign()) } else { sum(odd) }
}

// Returns the processor's product of each pair that has a factor which isn't finite.
fn odd_products(pairs: [(F64, F64)]) -> List<F64> {
  pairs.filter(((a, b)) => not a.is_finite() or not b.is_finite()).map(((a, b)) => a * b)
}

// Returns the sum of finite products, times 2^2148.
pub fn fine_units_in_all(pairs: [(F64, F64)]) -> Integer {
  var total = Integer.from_int(0)
  for (a, b) in pairs { total = total.add(units_in(a).mul(units_in(b))) }
  total
}

pub fn units_in_all(values: [F64]) -> Integer {
  var total = Integer.from_int(0)
  for value in values { total = total.add(units_in(value)) }
  total
}

// Returns the number that a row of limbs stands for.
pub fn number_in(row: [Int]) -> Integer {
  var total = Integer.from_int(0)
  for at, limb in row { total = total.add(Integer.from_int(limb).shl(32 * at)) }
  total
}

// Returns a finite value times 2^1074, without looking at its bits.
fn units_in(value: F64) -> Integer {
  (fraction, exponent) = value.frexp()
  whole = Integer.from_float(fraction.ldexp(53)) else panic("the value is finite")
  whole.shl(exponent + 1074).shr(53)
}

// Rounds a number of units of 2^-1074, by a long division.
pub fn rounded(units: Integer) -> F64 {
  if units.is_zero() { return 0.0 }
  units.divide_to_float(Integer.from_int(1).shl(1074)) else (F64(units.sign()) * F64.infinity())
}

// Rounds a quotient of whole numbers, as IEEE 754 divides. A zero among them is +0.
pub fn divided(dividend: Integer, divisor: Integer) -> F64 {
  if dividend.is_zero() or divisor.is_zero() { return F64(dividend.sign()) / F64(divisor.sign()) }
  dividend.divide_to_float(divisor) else (F64(dividend.sign() * divisor.sign()) * F64.infinity())
}
