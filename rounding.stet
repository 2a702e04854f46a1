// Rounds an exact number of units (see doubles.stet) to a double.

import ./doubles { Significand, fraction_bits, max_position, sign_bit, significand_bits }
import ./limbs { Limbs, Row, is_settled, limb_bits, top }

// Returns the nearest double, or of two that are equally near, the one whose significand is even.
// As in IEEE 754, a number that rounds to 2^1024 or more becomes an infinity. Zero becomes +0.
pub fn nearest_double(exact: Limbs) -> F64 {
  var units = copy exact
  units.settle()
  if units.row[top] >= 0 { return F64.from_bits(rounded_bits(units.row)) }

  units.negate()
  units.settle()
  F64.from_bits(rounded_bits(units.row) | sign_bit)
}

fn rounded_bits(digits: Row) -> u64 {
  proved require is_magnitude(digits)

  position = max(bit_width(digits) - significand_bits, 0)
  if position > max_position { return F64.infinity().bits() }

  significand = bits_from(digits, position)
  has_half = position > 0 and bits_from(digits, position - 1) % 2 == 1
  rounds_up = has_half and (significand % 2 == 1 or has_bits_below(digits, position - 1))

  // The significand's leading bit adds 1 to the exponent field, and a subnormal has no such bit.
  // Rounding up can carry into that field too, which gives the next power of two, or infinity.
  (u64(position) << fraction_bits) + significand + u64(rounds_up)
}

fn bit_width(digits: Row) -> Int {
  proved require is_magnitude(digits)

  highest = digits.find_last_where(digit => digit != 0) else return 0
  highest * limb_bits + u64(digits[highest]).bit_width()
}

// Returns the 53 bits that start at a position.
fn bits_from(digits: Row, position: Int) -> Significand {
  require 0 <= position <= max_position
  proved require is_magnitude(digits)

  at = position / limb_bits
  var window = i128(0)
  for k in 0..3 { window |= i128(u32(digits[at + k])) << (k * limb_bits) }
  u64((window >> (position % limb_bits)) & ((1 << significand_bits) - 1))
}

fn has_bits_below(digits: Row, position: Int) -> Bool {
  require 0 <= position <= max_position

  at = position / limb_bits
  digits[at] % (1 << (position % limb_bits)) != 0 or digits[..at].any(digit => digit != 0)
}

spec fn is_magnitude(row: Row) -> Bool { is_settled(row) and row[top] >= 0 }
