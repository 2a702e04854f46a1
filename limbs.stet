// A signed integer that's wide enough for any sum of doubles, held as a row of limbs.
//
// Limb i counts in steps of 2^(32 i), but has 64 bits to do it in. The spare bits let an addition
// touch just two limbs, and leave its carries for later.

pub const limb_bits = 32

// Additions reach the first 66 limbs. The top one only receives carries.
pub const top = 66

// A limb that's settled is less than 2^32, and an addition changes it by at most 2^52. After this
// many, there's still room below 2^63 for a carry, and for the settled limb that a merge adds.
const max_pending = 2047

// This leaves room for the sum of 2^75 of the largest doubles.
const max_top = 1 << 61

const limb_mask = (1 << limb_bits) - 1

// What one addition can bring, and how far it can be shifted.
pub type Addend = Int where -(1 << 53) < it < 1 << 53
pub type Shift = Int where 0 <= it < (top - 1) * limb_bits

pub type Row = [Int; top + 1]

pub type Limbs {
  pub readonly row: Row,
  // The number of additions since the carries were last settled.
  pending: Int where 0 <= it <= max_pending,
}
  claim every at in 0..top { is_within(@row[at], limb_mask + @pending * (1 << 52)) }
  claim is_within(@row[top], max_top)

pub fn Limbs.zero() -> Limbs { Limbs { row: [0; top + 1], pending: 0 } }

// Adds addend * 2^shift.
pub fn Limbs.add(edit self, addend: Addend, shift: Shift) {
  if @pending == max_pending { @settle() }

  at = shift / limb_bits
  (low, high) = split(addend, shift % limb_bits)
  @row[at] += low
  @row[at + 1] += high
  @pending += 1
}

// Cuts addend * 2^offset into its lowest digit and the rest.
inline fn split(addend: Addend, offset: Int) -> (Int, Int) {
  require 0 <= offset < limb_bits
  claim 0 <= result.0 <= limb_mask and is_within(result.1, 1 << 52)

  // The bits that the left shift loses are among those that the right shift keeps.
  ((addend <<% offset) & limb_mask, addend >> (limb_bits - offset))
}

pub fn Limbs.merge(edit self, other: Limbs) {
  @settle()
  for at in 0..top + 1 { @row[at] += other.row[at] }
  pass_carries(edit @row)
}

pub fn Limbs.negate(edit self) {
  for at in 0..top + 1 { @row[at] = -@row[at] }
}

// Passes every carry up. Then each limb below the top is a digit in base 2^32, and the top one has
// the number's sign.
pub fn Limbs.settle(edit self) {
  claim is_settled(@row) and @pending == 0

  pass_carries(edit @row)
  @pending = 0
}

fn pass_carries(edit row: Row) {
  proved require every at in 0..top + 1 { is_within(row[at], Int.max_value() - limb_mask) }
  claim is_settled(row) and is_within(row[top], max_top)

  var carry = 0
  for at in 0..top {
    limb = row[at] + carry
    row[at] = limb & limb_mask
    carry = limb >> limb_bits
  }

  row[top] += carry
  if not -max_top <= row[top] <= max_top { out_of_range() }
}

// No machine could add enough values to get here, but merging a sum with itself doubles it.
pub fn out_of_range() -> never { panic("an exact sum is over 2^75 times the largest double") }

pub spec fn is_settled(row: Row) -> Bool {
  every at in 0..top { 0 <= row[at] < 1 << limb_bits }
}

spec fn is_within(number: Int, limit: Int) -> Bool { -limit <= number <= limit }
