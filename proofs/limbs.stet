// How a row's value follows from its limbs.

part of limbs

pub proof fn next_weight(at: Int) {
  require at >= 0
  claim weight(at + 1) == weight(at) * (1 << limb_bits)

  shift_of_sum(limb_bits * at, limb_bits)
}

proof fn one_limb_changes<top>(before: Row<top>, after: Row<top>, at: Int, end: Int) {
  require 0 <= at <= top, 0 <= end <= top + 1
  require every other in 0..top + 1 { other == at or after[other] == before[other] }
  claim value_below(after, end)
    == value_below(before, end) + if at < end { (after[at] - before[at]) * weight(at) } else { 0 }

  if end > 0 { one_limb_changes(before, after, at, end - 1) }
}

proof fn rows_add_up<top>(a: Row<top>, b: Row<top>, total: Row<top>, end: Int) {
  require 0 <= end <= top + 1
  require every at in 0..top + 1 { total[at] == a[at] + b[at] }
  claim value_below(total, end) == value_below(a, end) + value_below(b, end)

  if end > 0 { rows_add_up(a, b, total, end - 1) }
}

proof fn rows_are_opposite<top>(a: Row<top>, b: Row<top>, end: Int) {
  require 0 <= end <= top + 1
  require every at in 0..top + 1 { b[at] == -a[at] }
  claim value_below(b, end) == -value_below(a, end)

  if end > 0 { rows_are_opposite(a, b, end - 1) }
}

proof fn pieces_add_up(addend: Int, shift: Int, low: Int, high: Int) {
  require shift >= 0
  require low + high * (1 << limb_bits) == addend * (1 << (shift % limb_bits))
  claim low * weight(shift / limb_bits) + high * weight(shift / limb_bits + 1)
    == addend * (1 << shift)

  next_weight(shift / limb_bits)
  shift_of_sum(limb_bits * (shift / limb_bits), shift % limb_bits)
}

proof fn carry_keeps_value(limb: Int, carry: Int, at: Int) {
  require at >= 0
  claim (((limb + carry) & limb_mask) - limb) * weight(at)
      + ((limb + carry) >> limb_bits) * weight(at + 1)
    == carry * weight(at)

  next_weight(at)
}

pub proof fn lower_is_small<top>(digits: Row<top>, at: Int) {
  require is_settled(digits), 0 <= at <= top
  claim 0 <= value_below(digits, at) < weight(at)
  claim (value_below(digits, at) == 0) == every k in 0..at { digits[k] == 0 }

  if at > 0 {
    lower_is_small(digits, at - 1)
    shift_of_sum(limb_bits * (at - 1), limb_bits)
  }
}

proof fn top_has_the_sign<top>(digits: Row<top>) {
  require is_settled(digits)
  claim (digits[top] >= 0) == (value_below(digits, top + 1) >= 0)

  lower_is_small(digits, top)
}

pub proof fn zeros_add_nothing<top>(digits: Row<top>, start: Int, end: Int) {
  require 0 <= start <= end <= top + 1, every at in start..end { digits[at] == 0 }
  claim value_below(digits, end) == value_below(digits, start)

  if end > start { zeros_add_nothing(digits, start, end - 1) }
}

proof fn extra_bits_cancel(exact: Int, long: Int) {
  require long == exact * (1 << (extra_below * limb_bits - doubles.units_shift))
  claim long / weight(extra_below) == exact / (1 << doubles.units_shift)
  claim (long % weight(extra_below) == 0) == (exact % (1 << doubles.units_shift) == 0)
}

proof fn higher_is_whole(long: Row<long_top>, end: Int) {
  require extra_below <= end <= long_top + 1
  claim (value_below(long, end) - value_below(long, extra_below)) % weight(extra_below) == 0

  if end > extra_below {
    higher_is_whole(long, end - 1)
    shift_of_sum(limb_bits * (end - 1 - extra_below), limb_bits * extra_below)
  }
}

proof fn row_moves_down(long: Row<long_top>, wide: Row<wide_top>, last: Int) {
  require 0 <= last <= wide_top, every at in 0..last { wide[at] == long[extra_below + at] }
  claim value_below(long, extra_below + last) + wide[last] * weight(extra_below + last)
    == value_below(long, extra_below) + value_below(wide, last + 1) * weight(extra_below)

  if last > 0 { row_moves_down(long, wide, last - 1) }
  shift_of_sum(limb_bits * last, limb_bits * extra_below)
}

// Lower digits can't bring a number back into the room.
proof fn high_part_decides(long: Row<long_top>, at: Int, high: Int) {
  spec number = value_below(long, at) + high * weight(at)

  require is_settled(long), level_with_top <= at <= long_top

  claim is_within(high, max_top) or not has_room_for(number / weight(extra_below), wide_top)

  lower_is_small(long, at)
  prove weight(at) >= weight(level_with_top)
  if high > max_top { mul_monotonic(max_top + 1, high, weight(at)) }
  if high < -max_top { mul_monotonic(high, -max_top - 1, weight(at)) }
  prove is_within(high, max_top) or number.abs() >= max_top * weight(wide_top) * weight(extra_below)
}

// A limb's spare bits are all that waiting carries can add.
pub proof fn lower_is_bounded(plain: PlainLimbs, end: Int) {
  require 0 <= end <= plain_top
  claim is_within(value_below(plain.row, end), (1 << 32) * weight(end))

  if end > 0 {
    lower_is_bounded(plain, end - 1)
    next_weight(end - 1)
    mul_monotonic(plain.row[end - 1].abs(), 1 << 63, weight(end - 1))
  }
}
