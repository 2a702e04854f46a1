// Rounds an exact number of units (see doubles.stet) to a double, by reading its highest digits.
//
// This is for plain sums. A wide sum's total is its quotient by 1, which ratio_rounding.stet finds
// by a search. Neither way can stand in for the other. The search is several times slower, and a
// program with only plain sums would have to carry it. Reading digits is only proved for a whole
// number of units, and a wide sum, which needs the search for its quotients anyway, has finer bits.

part proofs/rounding

import ./doubles {
  Significand, fraction_bits, magnitude_in, max_position, significand_bits, with_sign,
}
import ./limbs {
  PlainLimbs, is_settled, limb_bits, lower_is_small, value_below, weight, zeros_add_nothing,
}
import ./window { Base, Subtotal }

const top = limbs.plain_top

type Row = limbs.Row<top>

// Returns the nearest double, or of two that are equally near, the one whose significand is even.
// As in IEEE 754, a number that rounds to 2^1024 or more becomes an infinity. Zero becomes +0.
pub fn nearest_double(exact: PlainLimbs) -> F64 {
  claim rounds_to(exact.value(), result.bits())

  var units = copy exact
  is_negative = units.remove_sign()
  with_sign(rounded_bits(units.row), is_negative)
}

// Rounds a block's sum in the same way, with no row of limbs.
pub inline fn nearest_to_subtotal(subtotal: Subtotal) -> F64 {
  claim rounds_to(subtotal.scaled * (1 << subtotal.base), result.bits())

  if subtotal.scaled == 0 { return 0.0 }

  with_sign(rounded_bits_of_scaled(subtotal.scaled.abs(), subtotal.base), subtotal.scaled < 0)
}

// Rounds magnitude * 2^base units.
inline fn rounded_bits_of_scaled(magnitude: i128, base: Base) -> u64 {
  require 0 < magnitude < 1 << 117
  claim is_nearest(magnitude * (1 << base), result)

  width = width_of(magnitude)
  position = max(base + width - significand_bits, 0)
  spec number = magnitude * (1 << base)
  proof width_after_shift(magnitude, width, base)
  proof fits_at_position(number, base + width, position)
  if position > max_position {
    proof too_large(number, position)
    return F64.infinity().bits()
  }

  dropped = position - base
  significand = if dropped <= 0 {
    proof nothing_is_dropped(magnitude, base, position)
    magnitude << -dropped
  } else {
    proof rounds_by_adding(magnitude, base, dropped)
    shifted_to_nearest(magnitude, dropped)
  }

  (u64(position) << fraction_bits) + u64(significand)
}

inline fn width_of(magnitude: i128) -> Int {
  require magnitude > 0
  claim 1 <= result <= 127 and has_width(magnitude, result)

  high = u64(magnitude >> 64)
  proof if high != 0 { shift_of_sum(64, high.bit_width()) }
  if high != 0 { 64 + high.bit_width() } else { u64(magnitude).bit_width() }
}

inline fn shifted_to_nearest(magnitude: i128, dropped: Int) -> i128 {
  require 0 < magnitude < 1 << 117, 1 <= dropped <= 64
  claim result == divided_to_nearest(magnitude, 1 << dropped)

  // Just under a half is added, or a whole half if that makes a tie go to even.
  (magnitude + (i128(1) << (dropped - 1)) - 1 + ((magnitude >> dropped) & 1)) >> dropped
}

fn rounded_bits(digits: Row) -> u64 {
  proved require is_magnitude(digits)
  claim is_nearest(number_in(digits), result)

  position = max(bit_width(digits) - significand_bits, 0)
  proof fits_at_position(number_in(digits), bit_width(digits), position)
  if position > max_position {
    proof too_large(number_in(digits), position)
    return F64.infinity().bits()
  }

  significand = bits_from(digits, position)
  has_half = position > 0 and bits_from(digits, position - 1) % 2 == 1
  rounds_up = has_half and (significand % 2 == 1 or has_bits_below(digits, position - 1))
  proof rounds_well(number_in(digits), position, significand, rounds_up)

  // The significand's leading bit adds 1 to the exponent field, and a subnormal has no such bit.
  // Rounding up can carry into that field too, which gives the next power of two, or infinity.
  (u64(position) << fraction_bits) + significand + u64(rounds_up)
}

fn bit_width(digits: Row) -> Int {
  proved require is_magnitude(digits)
  claim result >= 0 and has_width(number_in(digits), result)

  highest = digits.find_last_where(digit => digit != 0) else {
    proof zeros_add_nothing(digits, 0, top + 1)
    return 0
  }

  proof width_of_row(digits, highest, u64(digits[highest]).bit_width())
  highest * limb_bits + u64(digits[highest]).bit_width()
}

// Returns the 53 bits that start at a position.
fn bits_from(digits: Row, position: Int) -> Significand {
  require 0 <= position <= max_position
  proved require is_magnitude(digits)
  claim result == (number_in(digits) / (1 << position)) % (1 << significand_bits)

  at = position / limb_bits
  proof three_digits_are_enough(digits, at, position % limb_bits)
  var three_digits = i128(0)
  for k in 0..3 { three_digits += i128(u32(digits[at + k])) << (k * limb_bits) }
  u64((three_digits >> (position % limb_bits)) & ((1 << significand_bits) - 1))
}

fn has_bits_below(digits: Row, position: Int) -> Bool {
  require 0 <= position <= max_position
  proved require is_magnitude(digits)
  claim result == (number_in(digits) % (1 << position) != 0)

  at = position / limb_bits
  proof low_bits_of_row(digits, at, position % limb_bits)
  digits[at] % (1 << (position % limb_bits)) != 0 or digits[..at].any(digit => digit != 0)
}

spec fn is_magnitude(row: Row) -> Bool { is_settled(row) and row[top] >= 0 }

// Whether these are the bits of the double that a number of units rounds to.
pub spec fn rounds_to(units: Int, bits: Int) -> Bool {
  if units >= 0 { is_nearest(units, bits) } else { is_nearest(-units, bits - (1 << 63)) }
}

// Doubles that aren't negative are in the order of their bits. So one is the nearest if the number
// lies between the midpoints to its two neighbors. A midpoint itself goes to the even one.
pub spec fn is_nearest(units: Int, bits: Int) -> Bool {
  infinity = 0x7ff << 52
  if not 0 <= bits <= infinity { return false }

  odd = bits % 2
  (bits == 0 or 2 * units >= magnitude_in(bits - 1) + magnitude_in(bits) + odd)
    and (bits == infinity or 2 * units <= magnitude_in(bits) + magnitude_in(bits + 1) - odd)
}

// The definitions above leave no choice, so equal sums have equal bits.
pub proof fn only_one_double_is_right(units: Int, a: Int, b: Int) {
  require rounds_to(units, a), rounds_to(units, b)
  claim a == b

  sign = if units < 0 { 1 << 63 } else { 0 }
  if a != b { doubles.magnitudes_rise(min(a, b) - sign, max(a, b) - sign) }
}
