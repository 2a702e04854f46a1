// The quotient of two unrounded sums of either kind, such as a mean. ratio_rounding.stet rounds it.

part of exact_sum

// Does what `WideAccumulator.divided_by` does.
pub fn Accumulator.divided_by<Sum: ExactSum>(self, divisor: Sum) -> F64 {
  claim is_quotient_of(result, @held().in_fine_units(), divisor.widened().held())
  claim never allocates
  claim never panics except [limbs.out_of_range]
  claim terminates

  @widened().divided_by(divisor)
}

// Divides by an Accumulator or a WideAccumulator. The true quotient is rounded to the nearest
// double, with ties going to even.
//
// Signs, division by zero, infinities and NaN follow IEEE 754. A sum that's exactly zero counts as
// +0, and any other finite sum as finite and exact, even if its total would be infinite or zero.
pub fn WideAccumulator.divided_by<Sum: ExactSum>(self, divisor: Sum) -> F64 {
  claim is_quotient_of(result, @held(), divisor.widened().held())
  claim never allocates
  claim never panics except [limbs.out_of_range]
  claim terminates

  quotient_of(self, divisor.widened())
}

fn quotient_of(dividend: WideAccumulator, divisor: WideAccumulator) -> F64 {
  claim is_quotient_of(result, dividend.held(), divisor.held())

  if dividend.kind == :finite and divisor.kind == :finite {
    (above, below) = (Digits.of(dividend.fine_units), Digits.of(divisor.fine_units))
    is_negative = above.is_negative != below.is_negative
    if below.size > 0 {
      return with_sign(u64(ratio_rounding.nearest_bits(above, below)), is_negative)
    }

    return if above.size == 0 { F64.nan() } else { with_sign(infinity_bits, is_negative) }
  }

  is_negative = (dividend.sign() == :negative) != (divisor.sign() == :negative)
  match (dividend.kind, divisor.kind) {
    (:plus_infinity | :minus_infinity, :finite) => with_sign(infinity_bits, is_negative)
    (:finite, :plus_infinity | :minus_infinity) => with_sign(0, is_negative)
    else => F64.nan()
  }
}

// Whether this is the right quotient of two sums, which are held in the same units.
internal spec fn is_quotient_of(ratio: F64, dividend: Held, divisor: Held) -> Bool {
  (above, below) = (sign_of(dividend), sign_of(divisor))
  if above == :nan or below == :nan { return ratio.is_nan() }
  if above == :zero and below == :zero { return ratio.is_nan() }
  if dividend.kind != :finite and divisor.kind != :finite { return ratio.is_nan() }

  bits = ratio.bits() - if (above == :negative) != (below == :negative) { 1 << 63 } else { 0 }
  if dividend.kind != :finite or below == :zero { return bits == F64.infinity().bits() }
  if divisor.kind != :finite { return bits == 0 }
  is_nearest_ratio(dividend.units.abs() * (1 << units_shift), divisor.units.abs(), bits)
}
