import big { Integer }
import ./limbs { Addend }
import ./model
import ./window { Base }

type Shift = limbs.Shift<top>

// Rounds the sum of each addend * 2^shift, and checks the answer against the model's.
fn checked(terms: [(Addend, Shift)]) -> F64 {
  var units = PlainLimbs.zero(), exact = Integer.from_int(0)
  for (addend, shift) in terms {
    units.add(addend, shift)
    exact = exact.add(Integer.from_int(addend).shl(shift))
  }

  nearest = nearest_double(units)
  expect nearest.bits() == model.rounded(exact).bits()
  nearest
}

const all_ones = (1 << 53) - 1

test "any number rounds as the model says" (terms: List<(Addend, Shift)>) { _ = checked(terms) }

test "zero is +0, and subnormals are exact" {
  expect checked([]).bits() == 0
  expect checked([(-1, 5), (32, 0)]).bits() == 0
  expect checked([(1, 0)]) == 5e-324
  expect checked([(-1, 0)]) == -5e-324
  expect checked([(1, 52), (-1, 0)]) == F64.smallest_normal().nextafter(0.0)
  expect checked([(1, 52)]) == F64.smallest_normal()
}

test "at every position, a tie goes to even, and one unit either way decides it" {
  sign = each(1, -1)
  significand = each(1 << 52, (1 << 52) + 1, all_ones)
  for position in 2..=max_position {
    below = F64(sign * significand).ldexp(position - 1074)
    above = F64(sign * (significand + 1)).ldexp(position - 1074)
    whole = (sign * significand, position)
    half = (sign, position - 1)
    expect checked([whole, half]) == if significand % 2 == 0 { below } else { above }
    expect checked([whole, half, (sign, 0)]) == above
    expect checked([whole, half, (-sign, 0)]) == below
  }
}

test "a single bit anywhere below the half breaks a tie" {
  position = each(96, 97, 127)
  for shift in 0..position - 1 {
    nearest = checked([(1 << 52, position), (1, position - 1), (1, shift)])
    expect nearest == F64((1 << 52) + 1).ldexp(position - 1074)
  }
}

test "infinity starts half a step above the largest double" {
  expect checked([(all_ones, 2045), (1, 2044), (-1, 0)]) == F64.max_value()
  expect checked([(all_ones, 2045), (1, 2044)]) == F64.infinity()
  for shift in 2046..2080 {
    expect checked([(1 << 52, shift)]) == F64.infinity()
    expect checked([(-1 << 52, shift)]) == -F64.infinity()
  }
}

// Rounds (high * 2^64 + low) * 2^base as a subtotal, and checks the answer against the model's.
fn check_subtotal(high: Int, low: u64, base: Base) {
  scaled = i128(high) * (1 << 64) + low
  exact = Integer.from_int(high)
    .shl(64)
    .add(Integer.from_int(Int(low >> 1)).shl(1))
    .add(Integer.from_int(Int(low & 1)))
  for sign in [1, -1] {
    expected = model.rounded(exact.mul_int(sign).shl(base))
    expect nearest_to_subtotal(Subtotal { scaled: scaled * sign, base }).bits() == expected.bits()
  }
}

test "any subtotal rounds as the model says" (high: i32, shift: u8, low: u64, base: Base) {
  check_subtotal(Int(high) << (shift % 21), low, base)
}

test "a subtotal of any width rounds ties to even, from subnormals to infinity" {
  base = each(0, 1, 30, 1000, 1981, 1991)
  significand = each(1 << 52, (1 << 52) + 1, all_ones)
  for width in 1..117 {
    whole = (i128(significand) << 64) >> (117 - width)
    half = if width > 53 { i128(1) << (width - 54) } else { 0 }
    for scaled in [whole - 1, whole, whole + half - 1, whole + half, whole + half + 1] {
      check_subtotal(Int(scaled >> 64), u64.wrap(scaled), base)
    }
  }
}
