import big { Integer }
import ./limbs { Addend }
import ./model

type Term = (Addend, limbs.Shift<top>)

fn sum_of(terms: [Term]) -> (Digits, Integer) {
  var units = WideLimbs.zero(), exact = Integer.from_int(0)
  for (addend, shift) in terms {
    units.add(addend, shift)
    exact = exact.add(Integer.from_int(addend).shl(shift))
  }

  digits = Digits.of(units)
  expect digits.is_negative == (exact.sign() < 0)
  expect (digits.size == 0) == exact.is_zero()
  (digits, exact)
}

// Divides two sums of addend * 2^shift, and checks the answer against the model's.
fn checked(above: [Term], below: [Term]) -> F64 {
  (dividend, exact_dividend) = sum_of(above)
  (divisor, exact_divisor) = sum_of(below)
  if exact_divisor.is_zero() { return F64.nan() }

  bits = nearest_bits(dividend, divisor)
  expect u64(bits) == model.divided(exact_dividend.abs(), exact_divisor.abs()).bits()

  // Otherwise the answer would be right, but slow.
  expect (guessed_bits(dividend, divisor) - bits).abs() < guess_error
  F64.from_bits(u64(bits))
}

const all_ones = (1 << 53) - 1

test "any quotient rounds as the model says" (above: List<Term>, below: List<Term>) {
  _ = checked(above, below)
}

test "so does one of numbers that are close in size" (a: Addend, b: Addend, c: Addend, shift: u8) {
  _ = checked([(a, 2000 + Int(shift)), (c, 1950)], [(b, 2100), (a, 2050), (c, 0)])
}

test "at every position, a tie goes to even, and the last bit of the dividend decides it" {
  significand = each(1 << 52, (1 << 52) + 1, all_ones)
  divisor: List<Term> = [(1, 1200), (-1, 1090)]
  for position in 0..=doubles.max_position {
    below = F64(significand).ldexp(position - 1074)
    above = F64(significand + 1).ldexp(position - 1074)
    var tie = List<Term>()
    for (sign, shift) in divisor {
      at = shift + position - 1074
      tie.extend([(sign * significand, at), (sign, at - 1)])
    }

    expect checked(tie, divisor) == if significand % 2 == 0 { below } else { above }
    expect checked(tie + [(1, 0)], divisor) == above
    expect checked(tie + [(-1, 0)], divisor) == below
  }
}

test "the last bit of the divisor decides a tie too" {
  tie: List<Term> = [(1, 4053), (1, 4000)]
  expect checked(tie, [(1, 4000), (1, 0)]) == 9007199254740992.0
  expect checked(tie, [(1, 4000), (-1, 0)]) == 9007199254740994.0
}

test "quotients round to zero and to subnormals" {
  expect checked([], [(1, 0)]).bits() == 0
  expect checked([(1, 0)], [(all_ones, 4191)]).bits() == 0
  expect checked([(1, 0)], [(1, 1075)]).bits() == 0
  expect checked([(1, 0)], [(1, 1075), (-1, 0)]) == 5e-324
  expect checked([(3, 0)], [(1, 1075)]) == 1e-323
  expect checked([(all_ones, 4191)], [(1, 0)]) == F64.infinity()
}

test "rows whose top limbs are nearly full still divide" {
  var full = WideLimbs.zero()
  full.add(all_ones, 4191)
  for _ in 0..41 { full.merge(copy full) }

  var lower = copy full
  lower.add(-1, 4191)
  (a, b) = (Digits.of(full), Digits.of(lower))
  expect nearest_bits(a, b) == Int(1.0.bits())
  expect nearest_bits(a, sum_of([(1, 4191)]).0) == Int(F64(all_ones).ldexp(41).bits())
  expect nearest_bits(sum_of([(all_ones, 3200)]).0, a) == Int(1.0.ldexp(-1032).bits())
}
