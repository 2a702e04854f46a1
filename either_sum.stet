// Lets one call take an Accumulator or a WideAccumulator.

part of exact_sum

// Either kind of accumulator. A wide one can hold all that either does.
//
// A call that takes either kind should widen it, and leave the limbs to a function that isn't
// generic. A caller's release proves generic code again, along with the generic code that it calls,
// such as Limbs' methods, and there it can't show that the limbs don't overflow.
trait ExactSum { widened(self) -> WideAccumulator uses nothing }

pub WideAccumulator is ExactSum {
  fn widened(self) -> WideAccumulator { self }
}

pub Accumulator is ExactSum {
  fn widened(self) -> WideAccumulator {
    claim result.held() == @held().in_fine_units()

    whole = @whole()
    WideAccumulator { fine_units: limbs.widened(whole.units), kind: whole.kind }
  }
}
