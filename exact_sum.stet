// Adds doubles exactly and rounds once, so a total has the same bits for any order or number of
// threads.

pub module

import ./doubles
import ./kind { Kind, kind_of, kind_of_negation, kind_of_sum }
import ./limbs { Limbs }
import ./rounding

// The exact sum of any doubles. It's a plain value of about 550 bytes, with nothing on the heap.
pub type Accumulator { units: Limbs, kind: Kind }

pub fn Accumulator.new() -> Accumulator { Accumulator { units: Limbs.zero(), kind: :finite } }

pub fn Accumulator.add(edit self, value: F64) {
  head = doubles.head_of(value)
  if not doubles.is_finite(head) {
    @kind = kind_of_sum(@kind, kind_of(value))
    return
  }

  significand = Int(doubles.significand_of(value))
  @units.add(
    if doubles.is_negative(head) { -significand } else { significand },
    doubles.position_of(head),
  )
}

// Adds all that another accumulator holds, with no rounding.
pub fn Accumulator.merge(edit self, other: Accumulator) {
  @units.merge(other.units)
  @kind = kind_of_sum(@kind, other.kind)
}

// Takes away all that another accumulator holds, with no rounding. This finds a difference that's
// too small to show in the two totals. It's the same as adding the negation of each of its values.
pub fn Accumulator.subtract(edit self, other: Accumulator) {
  var negated = Accumulator { units: other.units, kind: kind_of_negation(other.kind) }
  negated.units.negate()
  @merge(negated)
}

// Returns the sum so far, rounded to the nearest double, with ties going to even.
//
// If any value was NaN, or there were infinities of both signs, it's NaN. Otherwise, if there was
// an infinity, it's that infinity. A sum of finite values is only infinite if the whole of it is
// too large for a double, and a sum of zero is +0.
pub fn Accumulator.total(self) -> F64 {
  match @kind {
    :finite => rounding.nearest_double(@units)
    :plus_infinity => F64.infinity()
    :minus_infinity => -F64.infinity()
    :nan => F64.nan()
  }
}
