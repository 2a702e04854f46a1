// Why comparing a few digits is enough to find the nearest double.

part of ratio_rounding

spec fn Digits.times(self, scale: Scale) -> Int {
  @magnitude() * scale.factor * weight(scale.places)
}

// What the digits below `end` come to, once they've all moved up by so many places.
spec fn Digits.below(self, places: Int, end: Int) -> Int {
  if end <= 0 { return 0 }

  from = end - 1 - places
  @below(places, end - 1) + (if 0 <= from <= top { @row[from] } else { 0 }) * weight(end - 1)
}

// What `compare` has still to look at.
spec fn rest_below(a: Digits, a_scale: Scale, b: Digits, b_scale: Scale, end: Int) -> Int {
  a.below(a_scale.places, end) * a_scale.factor - b.below(b_scale.places, end) * b_scale.factor
}

proof fn below_is_small(digits: Digits, places: Int, end: Int) {
  require end >= 0
  claim 0 <= digits.below(places, end) <= (1 << 30) * weight(end)

  if end > 0 {
    below_is_small(digits, places, end - 1)
    limbs.next_weight(end - 1)
  }
}

proof fn below_is_a_row(digits: Digits, places: Int, end: Int) {
  require places >= 0, end >= 0
  claim digits.below(places, end)
    == value_below(digits.row, min(end - places, top + 1)) * weight(places)

  if end > 0 {
    below_is_a_row(digits, places, end - 1)
    if end > places {
      shift_of_sum(limb_bits * (end - 1 - places), limb_bits * places)
    }
  }
}

proof fn all_digits_are_below(digits: Digits, places: Int, end: Int) {
  require places >= 0, end >= digits.size + places
  claim digits.below(places, end) == digits.magnitude() * weight(places)

  below_is_a_row(digits, places, end)
  limbs.zeros_add_nothing(digits.row, min(end - places, top + 1), top + 1)
}

proof fn rest_is_small(a: Digits, a_scale: Scale, b: Digits, b_scale: Scale, end: Int) {
  require end >= 0
  claim -decisive * weight(end) < rest_below(a, a_scale, b, b_scale, end) < decisive * weight(end)

  below_is_small(a, a_scale.places, end)
  below_is_small(b, b_scale.places, end)  // The rest is a difference, so it needs both bounds.
  mul_monotonic(a_scale.factor, (1 << 54) - 1, a.below(a_scale.places, end))
  mul_monotonic(b_scale.factor, (1 << 54) - 1, b.below(b_scale.places, end))
}

proof fn keeps_its_sign(difference: Int, step: Int, rest: Int) {
  require step > 0, -decisive * step < rest < decisive * step
  claim if difference >= decisive { difference * step + rest > 0 }
  claim if difference <= -decisive { difference * step + rest < 0 }
}

// Twice the midpoint between a double and the next, in units.
spec fn midpoint_after(bits: Int) -> Int { magnitude_in(bits) + magnitude_in(bits + 1) }

// Whether the quotient is past that midpoint, or on it while the next double is the even one.
spec fn is_above(dividend: Digits, divisor: Digits, bits: Int) -> Bool {
  2 * dividend.magnitude() * (1 << units_shift) + bits % 2
    > midpoint_after(bits) * divisor.magnitude()
}

spec fn is_between(dividend: Digits, divisor: Digits, low: Int, high: Int) -> Bool {
  low <= high
    and (low == 0 or is_above(dividend, divisor, low - 1))
    and (high == infinity_bits or not is_above(dividend, divisor, high))
}

proof fn midpoint_at(position: Int, significand: Int) {
  require position >= 0, 0 <= significand < 1 << 53, position == 0 or significand >= 1 << 52
  claim midpoint_after(position * (1 << 52) + significand)
    == (2 * significand + 1) * (1 << position)
}

proof fn scale_is_a_shift(digits: Digits, scale: Scale, odd: Int, shift: Int, extra: Int) {
  require shift >= 0, extra >= 0, scale.places == (shift + extra) / limb_bits
  require scale.factor == odd * (1 << ((shift + extra) % limb_bits))
  claim digits.times(scale) == odd * (1 << shift) * digits.magnitude() * (1 << extra)

  shift_of_sum(limb_bits * scale.places, (shift + extra) % limb_bits)
}

proof fn scaling_keeps_order(a: Int, b: Int, by: Int) {
  require by > 0
  claim (a * by < b * by) == (a < b)
  claim (a * by > b * by) == (a > b)
}
