// Multiplies an unrounded sum of either kind by a double. long_row.stet does that to its limbs.

part of exact_sum

// Why a multiple can't be held exactly: it's `:too_large` or `:too_fine`.
pub type DoesNotFit = limbs.DoesNotFit

// Returns the sum times the factor, with no rounding. Infinities and NaN follow the rule for
// `add_product`, with the unrounded sum as one factor.
//
// It fails if the multiple has a bit below 2^-2148, or is past the room of 2^89 times the largest
// product.
pub fn WideAccumulator.multiplied_by(self, factor: F64) -> WideAccumulator fails DoesNotFit {
  spec exact = @held().units * units_in_finite(factor)
  claim if succeeds { is_multiple_of(result.held(), @held(), factor) }
  claim if fails { @kind == :finite and factor.is_finite() }
  claim if fails :too_fine { exact % (1 << units_shift) != 0 }
  claim if fails :too_large {
    not limbs.has_room_for(exact / (1 << units_shift), limbs.wide_top)
  }

  claim never allocates
  claim never panics except [limbs.out_of_range]
  claim terminates

  head = doubles.head_of(factor)
  if @kind != :finite or not doubles.is_finite(head) {
    return WideAccumulator {
      fine_units: WideLimbs.zero(),
      kind: kind.kind_of_product(@stand_in(), factor),
    }
  }

  significand = doubles.signed_significand_of(factor)
  prove units_in_finite(factor) == significand * (1 << doubles.position_of(head))
  fine_units = limbs.multiplied(@fine_units, significand, doubles.position_of(head))
  WideAccumulator { fine_units, kind: :finite }
}

// Does what `WideAccumulator.multiplied_by` does, but can't fail.
pub fn Accumulator.multiplied_by(self, factor: F64) -> WideAccumulator {
  claim is_multiple_of(result.held(), @held().in_fine_units(), factor)
  claim never allocates
  claim never panics except [limbs.out_of_range]
  claim terminates

  proof plain_multiples_fit(self, factor)
  @widened().multiplied_by(factor) catch _ { panic("any multiple of a plain sum fits") }
}

// Returns a double that counts as the sum does in the rule for a product. Its total wouldn't, since
// that can round to zero or to an infinity.
fn WideAccumulator.stand_in(self) -> F64 {
  if @kind != :finite { return kind.value_of(@kind) }

  sign = @sign()
  if sign == :zero { 0.0 } else if sign == :positive { 1.0 } else { -1.0 }
}

// Whether this is what a sum times a factor holds. Both sums are in fine units.
internal spec fn is_multiple_of(multiple: Held, exact: Held, factor: F64) -> Bool {
  sign = sign_of(exact)
  if sign == :nan or factor.is_nan() { return multiple.kind == :nan }
  if exact.kind == :finite and factor.is_finite() {
    return multiple.kind == :finite
      and multiple.units * (1 << units_shift) == exact.units * units_in_finite(factor)
  }

  if sign == :zero or factor == 0.0 { return multiple.kind == :nan }
  multiple.kind
    == if (sign == :negative) == (factor < 0.0) { :plus_infinity } else { :minus_infinity }
}
