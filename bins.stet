// The fast way into the limbs, for a long run of values that are too far apart for a window.
//
// Doubles with the same sign and exponent would all get the same shift. So their significands are
// first added up in a bin, with one addition each, and the bin is shifted into the limbs when it
// fills or the run ends.

part proofs/bins

import ./doubles { Head, first_negative_head, non_finite_exponent, units_in_finite }
import ./held { Held }
import ./limbs { PlainLimbs, limb_bits }

// A bin holds at least 1,024 significands, and its spare top bit takes one more without overflow.
const capacity: u64 = (1 << 63) - 1

type Bin = u64 where it <= capacity

type ByHead = [Bin; 4096]

pub type Bins { by_head: ByHead }
  // The bins for infinities and NaN are always full, so `try_add` needs no other test for them.
  claim @by_head[0x7ff] == capacity and @by_head[0xfff] == capacity

// The sum of the values that are in the bins, in units.
pub spec fn Bins.units(self) -> Int { units_below(@by_head, non_finite_exponent) }

pub spec fn Bins.held(self) -> Held { Held { units: @units(), kind: :finite } }

spec fn units_below(by_head: ByHead, end: Int) -> Int {
  if not 1 <= end <= non_finite_exponent { return 0 }

  net = Int(by_head[end - 1]) - by_head[end - 1 + first_negative_head]
  units_below(by_head, end - 1) + net * weight_of(end - 1)
}

// The units in each step of a significand that has this head.
spec fn weight_of(head: Int) -> Int { 1 << max(head % first_negative_head - 1, 0) }

pub inline fn Bins.new() -> Bins {
  claim result.units() == 0

  var bins = Bins { by_head: [0; 4096] }
  bins.by_head[0x7ff] = capacity
  bins.by_head[0xfff] = capacity
  bins
}

// Returns false, and adds nothing, if the value's bin is full or the value isn't finite.
pub inline fn Bins.try_add(edit self, value: F64) -> Bool {
  claim if result { value.is_finite() }
  claim @units() == (old self).units() + if result { units_in_finite(value) } else { 0 }

  head = doubles.head_of(value)
  proof parts_of_a_value(value)
  filled = @by_head[head] + doubles.significand_of(value)
  if filled > capacity { return false }
  @by_head[head] = filled
  proof one_bin_changes(old @by_head, @by_head, head, non_finite_exponent)
  true
}

// Moves what one bin holds into the limbs.
pub fn Bins.pour(edit self, head: Head, edit units: PlainLimbs) {
  claim units.value() + @units() == (old units).value() + (old self).units()

  if not doubles.is_finite(head) { return }

  net = i128(@by_head[head])
  add_net(if doubles.is_negative(head) { -net } else { net }, head, edit units)
  @by_head[head] = 0
  proof one_bin_changes(old @by_head, @by_head, head, non_finite_exponent)
}

// Adds all that two sets of bins hold to the limbs.
//
// The four bins of each exponent go in together. A run of a few thousand scattered values fills
// about half of the bins, and a test of each one would be too hard for the processor to predict.
pub fn add_both(even: Bins, odd: Bins, edit units: PlainLimbs) {
  claim units.value() == (old units).value() + even.units() + odd.units()

  for exponent in 0..non_finite_exponent {
    net = even.net_at(exponent) + odd.net_at(exponent)
    if net != 0 { add_net(net, exponent, edit units) }
  }
}

// Returns what the positive values with this exponent have over the negative ones.
inline fn Bins.net_at(self, exponent: Int) -> i128 {
  require 0 <= exponent < non_finite_exponent

  i128(@by_head[exponent]) - @by_head[exponent + first_negative_head]
}

// Bins have more bits than an addend, so what they hold goes in two pieces.
inline fn add_net(net: i128, head: Head, edit units: PlainLimbs) {
  require -1 << 64 < net < 1 << 64, doubles.is_finite(head)
  claim units.value() == (old units).value() + net * weight_of(head)

  position = doubles.position_of(head)
  units.add(Int(net & ((1 << limb_bits) - 1)), position)
  units.add(Int(net >> limb_bits), position + limb_bits)
}
