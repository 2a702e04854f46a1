// Takes a double apart, and puts its sign back on.
//
// Every finite double is a whole number of units, where a unit is 2^-1074, the smallest subnormal.
// That number is its significand, shifted left by its position.

pub const fraction_bits = 52
pub const significand_bits = fraction_bits + 1
pub const sign_bit: u64 = 1 << 63

// The number 1 is 2^1074 units.
pub const units_shift = 1074

// The position of the largest finite doubles.
pub const max_position = 2045

pub const implicit_bit: u64 = 1 << fraction_bits
pub const non_finite_exponent = 0x7ff
pub const first_negative_head = 0x800

pub type Significand = u64 where it < 1 << significand_bits

// The top twelve bits of a double, which are its sign and its biased exponent.
pub type Head = Int where 0 <= it < 1 << 12

pub fn head_of(value: F64) -> Head { Int(value.bits() >> fraction_bits) }

pub fn significand_of(value: F64) -> Significand {
  bits = value.bits()

  // Zeros and subnormals have no implicit bit, and only they are less than it. Taking the smaller
  // number needs no branch.
  min(bits & ~sign_bit, (bits & (implicit_bit - 1)) | implicit_bit)
}

pub fn signed_significand_of(value: F64) -> Int {
  significand = Int(significand_of(value))
  if is_negative(head_of(value)) { -significand } else { significand }
}

pub fn is_negative(head: Head) -> Bool { head > non_finite_exponent }

pub fn is_finite(head: Head) -> Bool { (head & non_finite_exponent) != non_finite_exponent }

// Subnormals, whose exponent is 0, are as far apart as the doubles whose exponent is 1.
pub fn position_of(head: Head) -> Int { max(head & non_finite_exponent, 1) - 1 }

// Returns the double that has this sign, and these bits for its magnitude.
pub inline fn with_sign(bits: u64, is_negative: Bool) -> F64 {
  claim if bits <= F64.infinity().bits() {
    result.bits() == bits + if is_negative { 1 << 63 } else { 0 }
  }

  F64.from_bits(bits | if is_negative { sign_bit } else { 0 })
}

// The number of units that a double's bits stand for, as IEEE 754 defines it. This calls nothing
// above. The bits of an infinity count as 2^1024, the step after the largest double.
pub spec fn units_in(bits: Int) -> Int {
  if bits >= 1 << 63 { -magnitude_in(bits - (1 << 63)) } else { magnitude_in(bits) }
}

pub spec fn magnitude_in(bits: Int) -> Int {
  exponent = bits / (1 << 52)
  fraction = bits % (1 << 52)
  if exponent <= 0 { fraction } else { ((1 << 52) + fraction) * (1 << (exponent - 1)) }
}

// Infinities and NaN count for nothing here, since kind.stet keeps track of them.
pub spec fn units_in_finite(value: F64) -> Int {
  if value.is_finite() { units_in(value.bits()) } else { 0 }
}

// The units in the first `count` values.
pub spec fn units_in_all(values: [F64], count: Int) -> Int {
  if 1 <= count <= values.size {
    units_in_all(values, count - 1) + units_in_finite(values[count - 1])
  } else {
    0
  }
}

// Doubles that aren't negative are in the order of their bits, and so are their midpoints.
pub proof fn magnitudes_rise(low: Int, high: Int) {
  require 0 <= low < high
  claim magnitude_in(low) < magnitude_in(high)
  claim high == low + 1
    or magnitude_in(low) + magnitude_in(low + 1) < magnitude_in(high - 1) + magnitude_in(high)
  decreases high - low

  if high > low + 1 { magnitudes_rise(low, high - 1) }
}

pub proof fn parts_of_a_product(a: F64, b: F64) {
  require a.is_finite(), b.is_finite()
  claim units_in_finite(a) * units_in_finite(b)
    == signed_significand_of(a) * signed_significand_of(b)
      * (1 << (position_of(head_of(a)) + position_of(head_of(b))))

  prove units_in_finite(a) == signed_significand_of(a) * (1 << position_of(head_of(a)))
  prove units_in_finite(b) == signed_significand_of(b) * (1 << position_of(head_of(b)))
}

pub proof fn units_are_bounded(value: F64) {
  claim units_in_finite(value).abs() <= 1 << (significand_bits + max_position)

  if value.is_finite() {
    position = position_of(head_of(value))
    prove units_in_finite(value).abs() == significand_of(value) * (1 << position)
    shift_of_sum(position, max_position - position)
    mul_monotonic(1, 1 << (max_position - position), 1 << position)
  }
}

pub proof fn sums_are_bounded(values: [F64], count: Int) {
  require 0 <= count <= values.size
  claim units_in_all(values, count).abs() <= count * (1 << (significand_bits + max_position))

  if count > 0 {
    sums_are_bounded(values, count - 1)
    units_are_bounded(values[count - 1])
  }
}

pub proof fn zeros_add_no_units(values: [F64], start: Int, end: Int) {
  require 0 <= start <= end <= values.size, every at in start..end { values[at] == 0.0 }
  claim units_in_all(values, end) == units_in_all(values, start)

  if end > start { zeros_add_no_units(values, start, end - 1) }
}
