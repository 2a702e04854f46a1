// A sum that holds the true products of doubles, as well as plain values.
//
// A product of finite doubles is a whole number of fine units, where a fine unit is 2^-2148, the
// square of a unit (see doubles.stet). That takes a row twice as long as an Accumulator's. It has a
// type of its own, so that plain sums stay as small and as fast as they can be.

part of exact_sum

// The exact sum of any products and values. It's a plain value of about 1.1 KB, with nothing on the
// heap.
pub type WideAccumulator {
  // The sum of the finite products and values, in fine units.
  fine_units: WideLimbs,
  kind: Kind,
}

internal spec fn WideAccumulator.held(self) -> Held {
  Held { units: @fine_units.value(), kind: @kind }
}

pub inline fn WideAccumulator.new() -> WideAccumulator {
  claim result.held() == Held.nothing()

  WideAccumulator { fine_units: WideLimbs.zero(), kind: :finite }
}

// Adds a times b, with no rounding, however large or small that is.
//
// The product is NaN if either factor is, or if it's zero times an infinity. Otherwise an infinite
// factor makes it an infinity. A product of finite factors never counts as one.
pub inline fn WideAccumulator.add_product(edit self, a: F64, b: F64) {
  claim @held() == (old self).held().plus(Held.of_product(a, b))
  claim never allocates
  claim never panics except [limbs.out_of_range]
  claim terminates

  (head_a, head_b) = (doubles.head_of(a), doubles.head_of(b))
  if not doubles.is_finite(head_a) or not doubles.is_finite(head_b) {
    @kind = kind_of_sum(@kind, kind.kind_of_product(a, b))
    return
  }

  proof doubles.parts_of_a_product(a, b)
  @fine_units.add_product(
    doubles.signed_significand_of(a),
    doubles.signed_significand_of(b),
    doubles.position_of(head_a) + doubles.position_of(head_b),
  )
}

// Adds each `left[i]` times `right[i]`, on this thread. If it fails, it adds nothing.
pub fn WideAccumulator.add_products(edit self, left: [F64], right: [F64]) fails UnequalLengths {
  claim fails == (left.size != right.size)
  claim if succeeds {
    @held() == (old self).held().plus(Held.of_products(paired(left, right)))
  } else {
    identical(self, old self)
  }

  claim never allocates
  claim never panics except [limbs.out_of_range]
  claim terminates

  if left.size != right.size { fail UnequalLengths { left: left.size, right: right.size } }
  for at in 0..left.size {
    // As in `products_by`, these steps only shorten the proof.
    invariant @held() == (old self).held().plus(Held.of_products(paired(left, right)[..at]))

    @add_product(left[at], right[at])
    proof held.one_more_pair(paired(left, right), at)  // Each pass adds just the next pair.
  }
}

pub fn WideAccumulator.add(edit self, value: F64) {
  claim @held() == (old self).held().plus(Held.of(value).in_fine_units())
  claim never allocates
  claim never panics except [limbs.out_of_range]
  claim terminates

  @add_product(value, 1.0)
}

// Adds each value, on this thread. For a long list, it's faster than calling `add` for each.
pub fn WideAccumulator.add_all(edit self, values: [F64]) {
  claim @held() == (old self).held().plus(Held.of_all(values).in_fine_units())
  claim never allocates
  claim never panics except [limbs.out_of_range]
  claim terminates

  if values.size < batch_size {
    for value in values { @add(value) }
  } else {
    @merge(Accumulator { tally: tally_of(values) })
  }
}

// Adds all that an Accumulator or a WideAccumulator holds, with no rounding.
pub fn WideAccumulator.merge<Sum: ExactSum>(edit self, other: Sum) {
  claim @held() == (old self).held().plus(other.widened().held())
  claim never allocates
  claim never panics except [limbs.out_of_range]
  claim terminates

  @merge_wide(other.widened())
}

// Takes away all that an Accumulator or a WideAccumulator holds, with no rounding.
pub fn WideAccumulator.subtract<Sum: ExactSum>(edit self, other: Sum) {
  claim @held() == (old self).held().plus(other.widened().held().negated())
  claim never allocates
  claim never panics except [limbs.out_of_range]
  claim terminates

  var negated = other.widened()
  negated.negate()
  @merge_wide(negated)
}

fn WideAccumulator.merge_wide(edit self, other: WideAccumulator) {
  claim @held() == (old self).held().plus(other.held())

  @fine_units.merge(other.fine_units)
  @kind = kind_of_sum(@kind, other.kind)
}

fn WideAccumulator.negate(edit self) {
  claim @held() == (old self).held().negated()

  @fine_units.negate()
  @kind = kind_of_negation(@kind)
}

// Returns the sum so far, rounded as `Accumulator.total` describes. A sum that isn't zero, but is
// too small for any double, gives a zero with its own sign.
pub fn WideAccumulator.total(self) -> F64 {
  claim is_wide_total_of(result, @held())
  claim never allocates
  claim never panics except [limbs.out_of_range]
  claim terminates

  if @kind != :finite { return kind.value_of(@kind) }

  digits = Digits.of(@fine_units)
  bits = ratio_rounding.nearest_bits(digits, one)
  prove one.magnitude() == 1 << (2 * units_shift)
  proof ratio_rounding.units_cancel(digits.magnitude(), 1 << units_shift, bits)
  with_sign(u64(bits), digits.is_negative)
}

// A total is the quotient of a sum and this. rounding.stet says why a plain total isn't.
const one = digits_of_one()

fn digits_of_one() -> Digits {
  claim result.magnitude() == 1 << (2 * units_shift)

  var fine_units = WideLimbs.zero()
  fine_units.add(1, 2 * units_shift)
  Digits.of(fine_units)
}

// Whether this is the right total for a sum that's held in fine units.
internal spec fn is_wide_total_of(total: F64, exact: Held) -> Bool {
  if exact.kind != :finite { return is_total_of(total, exact) }

  sign = if exact.units < 0 { 1 << 63 } else { 0 }
  is_nearest_ratio(exact.units.abs(), 1 << units_shift, total.bits() - sign)
}
