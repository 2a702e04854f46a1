// The fast way into the limbs, for a long run of values that are too far apart for a window.
//
// Doubles with the same sign and exponent would all get the same shift. So their significands are
// first added up in a bin, with one addition each, and the bin is shifted into the limbs when it
// fills or the run ends.

import ./doubles { Head }
import ./limbs { Limbs, limb_bits }

// A bin holds at least 1,024 significands, and its spare top bit takes one more without overflow.
const capacity: u64 = (1 << 63) - 1

type Bin = u64 where it <= capacity

pub type Bins { by_head: [Bin; 4096] }

pub inline fn Bins.new() -> Bins {
  var bins = Bins { by_head: [0; 4096] }

  // The bins for infinities and NaN are always full, so `try_add` needs no other test for them.
  bins.by_head[0x7ff] = capacity
  bins.by_head[0xfff] = capacity
  bins
}

// Returns false, and adds nothing, if the value's bin is full or the value isn't finite.
pub inline fn Bins.try_add(edit self, value: F64) -> Bool {
  head = doubles.head_of(value)
  filled = @by_head[head] + doubles.significand_of(value)
  if filled > capacity { return false }
  @by_head[head] = filled
  true
}

// Moves what one bin holds into the limbs.
pub fn Bins.pour(edit self, head: Head, edit units: Limbs) {
  if not doubles.is_finite(head) { return }

  held = Int(@by_head[head])
  signed = if doubles.is_negative(head) { -held } else { held }
  position = doubles.position_of(head)

  // A bin has more bits than an addend, so it goes in two pieces.
  units.add(signed & ((1 << limb_bits) - 1), position)
  units.add(signed >> limb_bits, position + limb_bits)
  @by_head[head] = 0
}

pub fn Bins.pour_all(edit self, edit units: Limbs) {
  for head in 0..@by_head.size {
    if @by_head[head] != 0 { @pour(head, edit units) }
  }
}
