// Why a window's two limbs give a block's exact sum.

part of window

spec fn exponent_of(value: F64) -> Int { Int(value.bits()) % (1 << 63) / (1 << 52) }

spec fn is_zero(value: F64) -> Bool { Int(value.bits()) % (1 << 63) == 0 }

spec fn shift_of(value: F64, base: Int) -> Int {
  if is_zero(value) { 0 } else { exponent_of(value) - 1 - base }
}

spec fn fits_at(value: F64, base: Int) -> Bool { 0 <= shift_of(value, base) <= reach }

spec fn signed_of(value: F64) -> Int {
  significand = if is_zero(value) { 0 } else { Int(value.bits()) % (1 << 52) + (1 << 52) }
  if value.bits() >= 1 << 63 { -significand } else { significand }
}

// A value that fits, in steps of 2^base units.
spec fn scaled_of(value: F64, base: Int) -> Int {
  signed_of(value) * (1 << max(shift_of(value, base), 0))
}

spec fn high_of(value: F64, base: Int) -> Int { scaled_of(value, base) >> reach }

spec fn all_fit(block: [F64], base: Int, count: Int) -> Bool {
  if 1 <= count <= block.size {
    all_fit(block, base, count - 1) and fits_at(block[count - 1], base)
  } else {
    true
  }
}

spec fn scaled_in(block: [F64], base: Int, count: Int) -> Int {
  if 1 <= count <= block.size {
    scaled_in(block, base, count - 1) + scaled_of(block[count - 1], base)
  } else {
    0
  }
}

spec fn high_in(block: [F64], base: Int, count: Int) -> Int {
  if 1 <= count <= block.size {
    high_in(block, base, count - 1) + high_of(block[count - 1], base)
  } else {
    0
  }
}

spec fn is_same_word(a: Int, b: Int) -> Bool { (a - b) % (1 << 64) == 0 }

spec fn Window.all_low(self) -> Int {
  Int(@low[0]) + @low[1] + @low[2] + @low[3] + @low[4] + @low[5] + @low[6] + @low[7]
}

spec fn Window.all_high(self) -> Int {
  @high[0] + @high[1] + @high[2] + @high[3] + @high[4] + @high[5] + @high[6] + @high[7]
}

spec fn Window.is_spoiled(self) -> Bool {
  any lane in 0..lanes { @shifts[lane] < 0 }
}

// Whether the window holds the block's first `count` values, or else knows that it's spoiled.
spec fn Window.has_first(self, block: [F64], base: Int, count: Int) -> Bool {
  @is_spoiled()
    or (all_fit(block, base, count)
      and is_same_word(@all_low(), scaled_in(block, base, count))
      and is_same_word(@all_high(), high_in(block, base, count)))
}

proof fn shifts_agree(signed: Int, up: Int) {
  require -(1 << 53) < signed < 1 << 53, 0 <= up <= reach
  claim is_same_word(u64.wrap(signed) <<% up, signed * (1 << up))
  claim signed >> (reach - up) == (signed * (1 << up)) >> reach
}

const max_significand = (1 << 53) - 1

proof fn one_that_fits(value: F64, base: Base) {
  require fits_at(value, base)
  claim value.is_finite()
  claim doubles.units_in_finite(value) == scaled_of(value, base) * (1 << base)
  claim -max_significand * (1 << reach) <= scaled_of(value, base) <= max_significand * (1 << reach)

  shift_of_sum(shift_of(value, base), base)
}

proof fn all_that_fit_add_up(block: [F64], base: Base, count: Int) {
  require all_fit(block, base, count), 0 <= count <= block.size

  spec scaled = scaled_in(block, base, count)
  spec high = high_in(block, base, count)
  claim kind_of_all(block, count) == :finite
  claim units_in_all(block, count) == scaled * (1 << base)
  claim -count * max_significand <= high <= count * max_significand
  claim -count * max_significand * (1 << reach) <= scaled <= count * max_significand * (1 << reach)
  claim 0 <= scaled - high * (1 << reach) <= count * ((1 << reach) - 1)

  if count > 0 {
    all_that_fit_add_up(block, base, count - 1)
    one_that_fits(block[count - 1], base)
  }
}

proof fn limbs_join(low: u64, high: Int, scaled: Int, true_high: Int) {
  require Int.min_value() <= high <= Int.max_value()
  require Int.min_value() <= true_high <= Int.max_value()
  require is_same_word(low, scaled), is_same_word(high, true_high)
  require 0 <= scaled - true_high * (1 << reach) < 1 << 64
  claim high * (1 << reach) + (low -% (u64.wrap(high) <<% reach)) == scaled
}
