// Multiplies a wide row of limbs by a double, exactly or not at all, for multiples.stet.
//
// A multiple can reach far above or below the row that it came from. So it's worked out in a longer
// row, which has room for any of them, and is only kept if all of it lies in the wide row's part.

part of limbs

// Why a wide row can't hold a multiple: it's past the room, or has a bit below the lowest limb.
pub type DoesNotFit = too_large | too_fine

DoesNotFit is Shown {
  fn text(self) -> LogLine {
    match self {
      :too_large => "a multiple of an exact sum is over 2^89 times the largest product"
      :too_fine => "a multiple of an exact sum has a bit below 2^-2148"
    }
  }
}

// The long row has this many limbs below a wide row's lowest, which is enough for a factor of
// 2^-1074. Above them, it has enough for the top limb times the largest double.
const extra_below = 34
const long_top = 200

// The long row's limb that's level with a wide row's top one.
const level_with_top = extra_below + wide_top

// Returns wide * significand * 2^(position - 1074).
pub fn multiplied(wide: WideLimbs, significand: Addend, position: Int) -> WideLimbs
    fails DoesNotFit {
  require 0 <= position <= doubles.max_position

  spec exact = wide.value() * (significand * (1 << position))
  claim if succeeds { result.value() * (1 << doubles.units_shift) == exact }
  claim if fails :too_fine { exact % (1 << doubles.units_shift) != 0 }
  claim if fails :too_large {
    not has_room_for(exact / (1 << doubles.units_shift), wide_top)
  }

  shift = position + extra_below * limb_bits - doubles.units_shift
  var long = Limbs<long_top>.zero()
  for at, limb in wide.row {
    invariant long.value() == value_below(wide.row, at) * significand * (1 << shift)

    proof shift_of_sum(at * limb_bits, shift)  // Every limb moves up by the same shift.
    if limb != 0 {
      long.add_i128(i128(limb) * significand, at * limb_bits + shift)
    }
  }

  long.settle()
  proof shift_of_sum(position, extra_below * limb_bits - doubles.units_shift)
  proof extra_bits_cancel(exact, long.value())
  shortened(long)
}

// Returns the wide row that a long one stands for.
fn shortened(long: Limbs<long_top>) -> WideLimbs fails DoesNotFit {
  proved require is_settled(long.row)
  claim if succeeds { result.value() * weight(extra_below) == long.value() }
  claim if fails :too_fine { long.value() % weight(extra_below) != 0 }
  claim if fails :too_large {
    not has_room_for(long.value() / weight(extra_below), wide_top)
  }

  proof lower_is_small(long.row, extra_below)
  proof higher_is_whole(long.row, long_top + 1)
  if long.row[..extra_below].any(digit => digit != 0) { fail :too_fine }

  var row: Row<wide_top> = [0; wide_top + 1]
  row[..wide_top].copy_from(long.row[extra_below..level_with_top])
  row[wide_top] = top_limb_of(long)
  proof row_moves_down(long.row, row, wide_top)
  Limbs { row, pending: 0 }
}

// Gathers the highest digits into the one limb that a wide row has for them.
fn top_limb_of(long: Limbs<long_top>) -> Int fails DoesNotFit {
  proved require is_settled(long.row)
  claim if succeeds {
    is_within(result, max_top)
      and value_below(long.row, level_with_top) + result * weight(level_with_top) == long.value()
  } else {
    fails :too_large and not has_room_for(long.value() / weight(extra_below), wide_top)
  }

  var high = long.row[long_top]
  for at in reverse level_with_top..long_top {
    invariant value_below(long.row, at) + high * weight(at) == long.value()

    higher = i128(high) * (1 << limb_bits) + long.row[at]
    proof next_weight(at)
    proof high_part_decides(long.row, at, higher)
    if not -max_top <= higher <= max_top { fail :too_large }
    high = Int(higher)
  }

  high
}
