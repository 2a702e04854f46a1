// A slow and plain version, for the tests to compare with. It uses none of the package's code.

import big { Integer }

// Rounds a number of units of 2^-1074, by a long division.
pub fn rounded(units: Integer) -> F64 {
  if units.is_zero() { return 0.0 }
  units.divide_to_float(Integer.from_int(1).shl(1074)) else (F64(units.sign()) * F64.infinity())
}
