// The sign of an unrounded sum of either kind.

part of exact_sum

pub type Sign = negative | zero | positive | nan

// Returns the sign of the unrounded sum. An infinity has its own sign.
pub fn Accumulator.sign(self) -> Sign {
  claim result == sign_of(@held())
  claim never allocates
  claim never panics except [limbs.out_of_range]
  claim terminates

  @widened().sign()
}

// Returns the sign of the unrounded sum, which shows a leak even if it's too small for any double.
// An infinity has its own sign.
pub fn WideAccumulator.sign(self) -> Sign {
  claim result == sign_of(@held())
  claim never allocates
  claim never panics except [limbs.out_of_range]
  claim terminates

  match @kind {
    :finite => {
      digits = Digits.of(@fine_units)
      if digits.is_negative { :negative } else if digits.size == 0 { :zero } else { :positive }
    }
    :plus_infinity => :positive
    :minus_infinity => :negative
    :nan => :nan
  }
}

internal spec fn sign_of(exact: Held) -> Sign {
  if exact.kind == :nan { return :nan }
  if exact.kind == :minus_infinity or (exact.kind == :finite and exact.units < 0) {
    return :negative
  }

  if exact == Held.nothing() { :zero } else { :positive }
}
