// Why reading a few digits of a row is enough to round the whole number.

part of rounding

spec fn number_in(digits: Row) -> Int { value_below(digits, top + 1) }

spec fn has_width(number: Int, width: Int) -> Bool {
  if width <= 0 { number == 0 } else { 1 << (width - 1) <= number < 1 << width }
}

// The number that the digits from `at` upward make by themselves.
spec fn upper(digits: Row, at: Int) -> Int {
  decreases top + 1 - at

  if 0 <= at <= top { digits[at] + (1 << limb_bits) * upper(digits, at + 1) } else { 0 }
}

proof fn cut_at(digits: Row, at: Int) {
  require 0 <= at <= top + 1
  claim number_in(digits) == value_below(digits, at) + weight(at) * upper(digits, at)
  decreases top + 1 - at

  if at <= top {
    cut_at(digits, at + 1)
    shift_of_sum(limb_bits * at, limb_bits)
  }
}

proof fn upper_is_not_negative(digits: Row, at: Int) {
  require is_magnitude(digits), 0 <= at <= top + 1
  claim upper(digits, at) >= 0
  decreases top + 1 - at

  if at <= top { upper_is_not_negative(digits, at + 1) }
}

proof fn width_of_row(digits: Row, highest: Int, width: Int) {
  require is_settled(digits), 0 <= highest <= top
  require every at in highest + 1..top + 1 { digits[at] == 0 }
  require width > 0, has_width(digits[highest], width)
  claim has_width(number_in(digits), highest * limb_bits + width)

  zeros_add_nothing(digits, highest + 1, top + 1)
  lower_is_small(digits, highest)
  shift_of_sum(highest * limb_bits, width)
  shift_of_sum(highest * limb_bits, width - 1)
}

proof fn divides_in_two_steps(number: Int, low: Int, step: Int, high: Int, by: Int) {
  require 0 <= low < step, high >= 0, by > 0, number == low + step * high
  claim number / (step * by) == high / by
  claim number % (step * by) == low + step * (high % by)
}

proof fn divides_row(digits: Row, at: Int, offset: Int) {
  require is_magnitude(digits), 0 <= at <= top, offset >= 0
  claim number_in(digits) / (1 << (at * limb_bits + offset)) == upper(digits, at) / (1 << offset)
  claim number_in(digits) % (1 << (at * limb_bits + offset))
    == value_below(digits, at) + weight(at) * (upper(digits, at) % (1 << offset))

  cut_at(digits, at)
  lower_is_small(digits, at)
  upper_is_not_negative(digits, at)
  shift_of_sum(at * limb_bits, offset)
  divides_in_two_steps(
    number_in(digits),
    value_below(digits, at),
    weight(at),
    upper(digits, at),
    1 << offset,
  )
}

proof fn three_digits_are_enough(digits: Row, at: Int, offset: Int) {
  require is_magnitude(digits), 0 <= at <= top - 3, 0 <= offset < limb_bits

  spec three_digits = digits[at] + digits[at + 1] * (1 << 32) + digits[at + 2] * (1 << 64)
  claim (number_in(digits) / (1 << (at * limb_bits + offset))) % (1 << 53)
    == (three_digits / (1 << offset)) % (1 << 53)

  divides_row(digits, at, offset)
  upper_is_not_negative(digits, at + 3)
  prove upper(digits, at) == three_digits + upper(digits, at + 3) * (1 << 96)
  prove (upper(digits, at) / (1 << offset)) % (1 << 53)
      == (three_digits / (1 << offset)) % (1 << 53) by {
    cases offset
  }
}

proof fn low_bits_of_row(digits: Row, at: Int, offset: Int) {
  require is_magnitude(digits), 0 <= at < top, 0 <= offset < limb_bits
  claim (number_in(digits) % (1 << (at * limb_bits + offset)) == 0)
    == (digits[at] % (1 << offset) == 0 and every k in 0..at { digits[k] == 0 })

  divides_row(digits, at, offset)
  lower_is_small(digits, at)
  upper_is_not_negative(digits, at + 1)
  prove upper(digits, at) % (1 << offset) == digits[at] % (1 << offset) by { cases offset }
}

// Whether the number's significand starts at this position.
spec fn starts_at(number: Int, position: Int) -> Bool {
  position >= 0
    and 0 <= number < (1 << 53) * (1 << position)
    and (position == 0 or number >= (1 << 52) * (1 << position))
}

proof fn fits_at_position(number: Int, width: Int, position: Int) {
  require width >= 0, has_width(number, width), position == max(width - 53, 0)
  claim starts_at(number, position)

  shift_of_sum(53, position)
}

proof fn magnitude_at(position: Int, significand: Int) {
  require position >= 0, 0 <= significand <= 1 << 53, position == 0 or significand >= 1 << 52
  claim magnitude_in(position * (1 << 52) + significand) == significand * (1 << position)
}

proof fn too_large(number: Int, position: Int) {
  require starts_at(number, position), position > max_position
  claim is_nearest(number, 0x7ff << 52)

  shift_of_sum(max_position + 1, position - max_position - 1)
}

proof fn rounds_well(number: Int, position: Int, significand: Int, rounds_up: Bool) {
  require starts_at(number, position), position <= max_position
  require significand == (number / (1 << position)) % (1 << 53)
  require rounds_up
    == (position > 0
      and (number / (1 << (position - 1))) % 2 == 1
      and (significand % 2 == 1 or number % (1 << (position - 1)) != 0))
  claim is_nearest(number, position * (1 << 52) + significand + Int(rounds_up))

  step = 1 << position
  rest = number % step
  prove number / step < 1 << 53
  prove number == significand * step + rest
  if position > 0 {
    half = 1 << (position - 1)
    shift_of_sum(position - 1, 1)
    divides_in_two_steps(number, number % half, half, number / half, 2)
  }

  prove rounds_up == (2 * rest + significand % 2 > step)

  magnitude_at(position, significand)
}

proof fn width_after_shift(magnitude: Int, width: Int, base: Int) {
  require width >= 1, base >= 0, has_width(magnitude, width)
  claim has_width(magnitude * (1 << base), base + width)

  shift_of_sum(width, base)
}

spec fn divided_to_nearest(number: Int, step: Int) -> Int {
  if step <= 0 { return 0 }
  number / step + Int(2 * (number % step) + (number / step) % 2 > step)
}

proof fn rounds_at(number: Int, position: Int) {
  require starts_at(number, position), position <= max_position

  spec significand = divided_to_nearest(number, 1 << position)
  claim 0 <= significand <= 1 << 53
  claim is_nearest(number, position * (1 << 52) + significand)

  step = 1 << position
  prove number / step < 1 << 53
  prove number == number / step * step + number % step
  magnitude_at(position, number / step)
}

proof fn nothing_is_dropped(magnitude: Int, base: Int, position: Int) {
  require starts_at(magnitude * (1 << base), position), position <= min(base, max_position)

  spec significand = magnitude * (1 << (base - position))
  claim 0 <= significand <= 1 << 53
  claim is_nearest(magnitude * (1 << base), position * (1 << 52) + significand)

  rounds_at(magnitude * (1 << base), position)
}

proof fn rounds_by_adding(magnitude: Int, base: Int, dropped: Int) {
  require base >= 0, dropped >= 1, magnitude >= 0
  require starts_at(magnitude * (1 << base), base + dropped), base + dropped <= max_position

  spec significand = divided_to_nearest(magnitude, 1 << dropped)
  claim 0 <= significand <= 1 << 53
  claim is_nearest(magnitude * (1 << base), (base + dropped) * (1 << 52) + significand)

  shift_of_sum(base, dropped)
  divides_in_two_steps(magnitude * (1 << base), 0, 1 << base, magnitude, 1 << dropped)
  prove divided_to_nearest(magnitude * (1 << base), 1 << (base + dropped)) == significand
  rounds_at(magnitude * (1 << base), base + dropped)
}
