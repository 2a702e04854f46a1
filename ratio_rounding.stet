// Rounds the ratio of two exact numbers to a double, for quotients.stet and for wide totals.
//
// It does no long division. It searches the doubles for the nearest one, by comparing the dividend
// with the divisor times a midpoint between two of them. Each comparison is exact.

part proofs/ratio_rounding

import ./doubles { fraction_bits, magnitude_in, sign_bit, units_shift }
import ./limbs { WideLimbs, is_settled, limb_bits, value_below, weight }

const top = limbs.wide_top
pub const infinity_bits = 0x7ff << fraction_bits

// How many doubles a guess can be from the answer. A worse one would only make the search longer.
const guess_error = 8

type Row = limbs.Row<top>
pub type Bits = Int where 0 <= it <= infinity_bits

// A number as a sign and a row of digits, which are all zero from `size` up.
pub type Digits {
  pub readonly is_negative: Bool,
  pub readonly size: Int where 0 <= it <= top + 1,
  row: Row,
}
  claim is_settled(@row) and 0 <= @row[top] <= 1 << 61
  claim every at in @size..top + 1 { @row[at] == 0 }

pub spec fn Digits.magnitude(self) -> Int { value_below(@row, top + 1) }

pub fn Digits.of(exact: WideLimbs) -> Digits {
  claim result.magnitude() == exact.value().abs()
  claim result.is_negative == (exact.value() < 0)
  claim (result.size == 0) == (exact.value() == 0)

  var units = copy exact
  is_negative = units.remove_sign()
  proof limbs.lower_is_small(units.row, top)
  highest = units.row.find_last_where(digit => digit != 0) else -1
  Digits { is_negative, size: highest + 1, row: units.row }
}

inline fn Digits.at(self, at: Int) -> Int {
  if 0 <= at <= top { @row[at] } else { 0 }
}

// Returns the bits of the double that's nearest to the quotient of the two magnitudes.
pub fn nearest_bits(dividend: Digits, divisor: Digits) -> Bits {
  claim is_nearest_ratio(dividend.magnitude() * (1 << units_shift), divisor.magnitude(), result)

  // The answer is from `low` to `high`. The first two tries are on either side of a guess.
  var low: Bits = 0, high: Bits = infinity_bits
  guess = guessed_bits(dividend, divisor)
  for bits in [guess - guess_error, guess + guess_error] {
    if low <= bits < high {
      if rounds_above(dividend, divisor, bits) { low = bits + 1 } else { high = bits }
    }
  }

  while low < high {
    invariant is_between(dividend, divisor, low, high)

    bits = low + (high - low) / 2
    if rounds_above(dividend, divisor, bits) { low = bits + 1 } else { high = bits }
  }

  low
}

fn guessed_bits(dividend: Digits, divisor: Digits) -> Bits {
  guess = (dividend.leading() / divisor.leading()).ldexp((dividend.size - divisor.size) * limb_bits)
  Int(min(guess.bits(), u64(infinity_bits)))
}

// Returns roughly the number that the three highest digits make.
fn Digits.leading(self) -> F64 {
  base = F64(1 << limb_bits)
  (F64(@at(@size - 1)) * base + F64(@at(@size - 2))) * base + F64(@at(@size - 3))
}

// Whether the quotient rounds to a larger double than the one with these bits.
fn rounds_above(dividend: Digits, divisor: Digits, bits: Bits) -> Bool {
  require bits < infinity_bits
  claim result == is_above(dividend, divisor, bits)

  // The midpoint to the next double is (2 * significand + 1) * 2^position half units.
  position = max(bits >> fraction_bits, 1) - 1
  significand = bits - (position << fraction_bits)

  // Both sides get the same extra shift, so that the divisor moves by whole limbs.
  extra = (-position).floor_mod(limb_bits)
  shift = units_shift + 1 + extra
  to_half_units = Scale { factor: 1 << (shift % limb_bits), places: shift / limb_bits }
  midpoint = Scale { factor: 2 * significand + 1, places: (position + extra) / limb_bits }
  order = compare(dividend, to_half_units, divisor, midpoint)
  proof {
    midpoint_at(position, significand)
    scale_is_a_shift(dividend, to_half_units, 1, units_shift + 1, extra)
    scale_is_a_shift(divisor, midpoint, 2 * significand + 1, position, extra)
    scaling_keeps_order(
      2 * dividend.magnitude() * (1 << units_shift),
      midpoint_after(bits) * divisor.magnitude(),
      1 << extra,
    )
  }

  order > 0 or (order == 0 and bits % 2 == 1)
}

// Stands for factor * 2^(32 places).
data Scale { factor: Int where 0 < it < 1 << 54, places: Int where 0 <= it <= top }

// Returns a number with the sign of a * a_scale - b * b_scale.
//
// It works down from the highest digits, and stops once the rest couldn't change that sign. That
// takes just a few digits, unless the two are very nearly equal.
fn compare(a: Digits, a_scale: Scale, b: Digits, b_scale: Scale) -> i128 {
  claim (result > 0) == (a.times(a_scale) > b.times(b_scale))
  claim (result < 0) == (a.times(a_scale) < b.times(b_scale))

  var difference = i128(0), at = max(a.size + a_scale.places, b.size + b_scale.places)

  // At first, both numbers are wholly below `at`.
  proof {
    all_digits_are_below(a, a_scale.places, at)
    all_digits_are_below(b, b_scale.places, at)
  }

  while at > 0 and -decisive < difference < decisive {
    invariant difference * weight(at) + rest_below(a, a_scale, b, b_scale, at)
      == a.times(a_scale) - b.times(b_scale)

    at -= 1
    difference = difference * (1 << limb_bits)
      + i128(a.at(at - a_scale.places)) * a_scale.factor
      - i128(b.at(at - b_scale.places)) * b_scale.factor
  }

  proof rest_is_small(a, a_scale, b, b_scale, at)
  proof keeps_its_sign(difference, weight(at), rest_below(a, a_scale, b, b_scale, at))
  difference
}

// A top limb can have 61 bits, so the limbs below a place come to at most 2^30 of its steps.
const decisive: i128 = 1 << (30 + 54)

// Whether these are the bits of the double that's nearest to dividend / divisor units. It's
// `is_nearest` (rounding.stet), with both sides multiplied by the divisor.
pub spec fn is_nearest_ratio(dividend: Int, divisor: Int, bits: Int) -> Bool {
  infinity = 0x7ff << 52
  if not 0 <= bits <= infinity { return false }

  odd = bits % 2
  (bits == 0 or 2 * dividend >= (magnitude_in(bits - 1) + magnitude_in(bits)) * divisor + odd)
    and (bits == infinity
      or 2 * dividend <= (magnitude_in(bits) + magnitude_in(bits + 1)) * divisor - odd)
}

// A ratio is the same in fine units as in units.
pub proof fn units_cancel(dividend: Int, divisor: Int, bits: Int) {
  claim is_nearest_ratio(dividend * (1 << units_shift), divisor * (1 << units_shift), bits)
    == is_nearest_ratio(dividend, divisor, bits)
}
