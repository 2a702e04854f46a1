fn rebuilt(value: F64) -> F64 {
  head = head_of(value)
  magnitude = F64(significand_of(value)).ldexp(position_of(head) - 1074)
  if is_negative(head) { -magnitude } else { magnitude }
}

test "the parts of a double multiply back to it, at every sign and exponent" {
  for head in 0..4096 {
    for fraction in [0, 1, 0x8_0000_0000_0000, 0x5_a5a5_a5a5_a5a5, 0xf_ffff_ffff_ffff] {
      value = F64.from_bits((u64(head) << 52) | u64(fraction))
      expect is_finite(head_of(value)) == value.is_finite()
      if value.is_finite() { expect rebuilt(value).bits() == value.bits() }
    }
  }
}

expect position_of(head_of(F64.max_value())) == max_position
