// How the sum in the bins follows from each bin.

part of bins

// The units that each step of this bin adds to the sum.
spec fn signed_weight_of(head: Int) -> Int {
  if head >= first_negative_head { -weight_of(head) } else { weight_of(head) }
}

proof fn parts_of_a_value(value: F64) {
  spec head = doubles.head_of(value)
  spec significand = doubles.significand_of(value)
  claim value.is_finite() == (head % first_negative_head != non_finite_exponent)
  claim if value.is_finite() {
    units_in_finite(value) == significand * signed_weight_of(head)
  } else {
    significand > 0
  }
}

proof fn one_bin_changes(before: ByHead, after: ByHead, head: Head, end: Int) {
  require 0 <= end <= non_finite_exponent
  require every other in 0..4096 { other == head or after[other] == before[other] }

  spec change = (Int(after[head]) - before[head]) * signed_weight_of(head)
  claim units_below(after, end)
    == units_below(before, end) + if head % first_negative_head < end { change } else { 0 }

  if end > 0 { one_bin_changes(before, after, head, end - 1) }
}
