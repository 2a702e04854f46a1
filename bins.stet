// The fast way into the limbs, for a long run of values that are too far apart for a window.
//
// Doubles with the same sign and exponent would all get the same shift. So their significands are
// first added up in a bin, with one addition each, and the bin is shifted into the limbs when it
// fills or the run ends.

import ./doubles { Head, first_negative_head, non_finite_exponent }
import ./limbs { Limbs, limb_bits }

// A bin holds at least 1,024 significands, and its spare top bit takes one more without overflow.
const capacity: u64 = (1 << 63) - 1

type Bin = u64 where it <= capacity

pub type Bins { by_head: [Bin; 4096] }

pub inline fn Bins.new() -> Bins {
  var bins = Bins { by_head: [0; 4096] }

  // The bins for infinities and NaN are always full, so `try_add` needs no other test for them.
  bins.by_head[0x7ff] = capacity
  bins.by_head[0xfff] = capacity
  bins
}

// Returns false, and adds nothing, if the value's bin is full or the value isn't finite.
pub inline fn Bins.try_add(edit self, value: F64) -> Bool {
  head = doubles.head_of(value)
  filled = @by_head[head] + doubles.significand_of(value)
  if filled > capacity { return false }
  @by_head[head] = filled
  true
}

// Moves what one bin holds into the limbs.
pub fn Bins.pour(edit self, head: Head, edit units: Limbs) {
  if not doubles.is_finite(head) { return }

  held = i128(@by_head[head])
  add_held(if doubles.is_negative(head) { -held } else { held }, head, edit units)
  @by_head[head] = 0
}

// Adds all that two sets of bins hold to the limbs.
//
// The four bins of each exponent go in together. A run of a few thousand scattered values fills
// about half of the bins, and a test of each one would be too hard for the processor to predict.
pub fn add_both(even: Bins, odd: Bins, edit units: Limbs) {
  for exponent in 0..non_finite_exponent {
    held = even.net_at(exponent) + odd.net_at(exponent)
    if held != 0 { add_held(held, exponent, edit units) }
  }
}

// Returns what the positive values with this exponent have over the negative ones.
inline fn Bins.net_at(self, exponent: Int) -> i128 {
  require 0 <= exponent < non_finite_exponent

  i128(@by_head[exponent]) - @by_head[exponent + first_negative_head]
}

// Bins have more bits than an addend, so what they hold goes in two pieces.
inline fn add_held(held: i128, head: Head, edit units: Limbs) {
  require -1 << 64 < held < 1 << 64, doubles.is_finite(head)

  position = doubles.position_of(head)
  units.add(Int(held & ((1 << limb_bits) - 1)), position)
  units.add(Int(held >> limb_bits), position + limb_bits)
}
