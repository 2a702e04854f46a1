// A signed integer that's large enough for any sum of doubles, or of their products, held as a row
// of limbs.
//
// Limb i counts in steps of 2^(32 i), but has 64 bits to do it in. The spare bits let an addition
// touch just two limbs, and leave its carries for later.

part long_row, proofs/limbs

import ./doubles

pub const limb_bits = 32

// The index of the top limb, in a plain row, which is for doubles, and in a wide one, which is for
// their products. Additions reach the limbs below it, and it only receives carries.
pub const plain_top = 66
pub const wide_top = 132

// A limb that's settled is less than 2^32, and an addition changes it by at most 2^52. After this
// many, there's still room below 2^63 for a carry, and for the settled limb that a merge adds.
const max_pending = 2047

// This leaves room for the sum of 2^75 of the largest doubles, or 2^89 of the largest products.
const max_top = 1 << 61

const limb_mask = (1 << limb_bits) - 1

// What one addition can bring, and how far it can be shifted.
pub type Addend = Int where -(1 << 53) < it < 1 << 53
pub type Shift<top> = Int where 0 <= it < (top - 1) * limb_bits

pub type Row<top> = [Int; top + 1]

pub type Limbs<top> {
  pub readonly row: Row<top>,
  // The number of additions since the carries were last settled.
  pending: Int where 0 <= it <= max_pending,
}
  claim every at in 0..top { is_within(@row[at], limb_mask + @pending * (1 << 52)) }
  claim is_within(@row[top], max_top)

pub type PlainLimbs = Limbs<plain_top>
pub type WideLimbs = Limbs<wide_top>

pub fn Limbs.zero() -> Limbs<top> {
  claim result.value() == 0

  Limbs { row: [0; top + 1], pending: 0 }
}

// Adds addend * 2^shift.
pub fn Limbs.add(edit self, addend: Addend, shift: Shift<top>) {
  claim @value() == (old self).value() + addend * (1 << shift)

  if @pending == max_pending { @settle() }

  at = shift / limb_bits
  (low, high) = split(addend, shift % limb_bits)
  spec before = @row
  @row[at] += low
  spec between = @row
  @row[at + 1] += high
  proof one_limb_changes(before, between, at, top + 1)
  proof one_limb_changes(between, @row, at + 1, top + 1)
  proof pieces_add_up(addend, shift, low, high)
  @pending += 1
}

// Adds number * 2^shift, in three pieces.
pub inline fn Limbs.add_i128(edit self, number: i128, shift: Shift<top>) {
  require -(1 << 53) < number >> (2 * limb_bits) < 1 << 53, shift < (top - 3) * limb_bits
  claim @value() == (old self).value() + number * (1 << shift)

  low = Int(number & limb_mask)
  middle = Int((number >> limb_bits) & limb_mask)
  high = Int(number >> (2 * limb_bits))
  @add(low, shift)
  @add(middle, shift + limb_bits)
  @add(high, shift + 2 * limb_bits)
}

// Adds product * 2^shift. A product of two addends needs only two pieces.
pub inline fn Limbs.add_product(edit self, a: Addend, b: Addend, shift: Shift<top>) {
  require shift < (top - 3) * limb_bits
  claim @value() == (old self).value() + a * b * (1 << shift)

  product = i128(a) * b
  @add(Int(product & ((1 << 53) - 1)), shift)
  @add(Int(product >> 53), shift + 53)
}

// Cuts addend * 2^offset into its lowest digit and the rest.
inline fn split(addend: Addend, offset: Int) -> (Int, Int) {
  require 0 <= offset < limb_bits
  claim 0 <= result.0 <= limb_mask and is_within(result.1, 1 << 52)
  claim result.0 + result.1 * (1 << limb_bits) == addend * (1 << offset)

  // The bits that the left shift loses are among those that the right shift keeps.
  ((addend <<% offset) & limb_mask, addend >> (limb_bits - offset))
}

pub fn Limbs.merge(edit self, other: Limbs<top>) {
  claim @value() == (old self).value() + other.value()

  @settle()
  spec before = @row
  for at in 0..top + 1 { @row[at] += other.row[at] }
  proof rows_add_up(before, other.row, @row, top + 1)
  pass_carries(edit @row)
}

pub fn Limbs.negate(edit self) {
  claim @value() == -(old self).value()

  for at in 0..top + 1 { @row[at] = -@row[at] }
  proof rows_are_opposite(old @row, @row, top + 1)
}

// Returns the same sum in a wide row, whose steps are 2^1074 times as fine.
pub fn widened(plain: PlainLimbs) -> WideLimbs {
  claim result.value() == plain.value() * (1 << doubles.units_shift)

  var wide = WideLimbs.zero()
  for at, limb in plain.row {
    invariant wide.value() == value_below(plain.row, at) * (1 << doubles.units_shift)

    proof shift_of_sum(at * limb_bits, doubles.units_shift)
    if limb != 0 { wide.add_i128(limb, at * limb_bits + doubles.units_shift) }
  }

  wide
}

// Passes every carry up. Then each limb below the top is a digit in base 2^32, and the top one has
// the number's sign.
pub fn Limbs.settle(edit self) {
  claim is_settled(@row) and @pending == 0
  claim @value() == (old self).value()

  pass_carries(edit @row)
  @pending = 0
}

// Leaves the number's magnitude, with its carries settled, and returns whether it was negative.
pub inline fn Limbs.remove_sign(edit self) -> Bool {
  claim result == ((old self).value() < 0)
  claim @value() == (old self).value().abs()
  claim is_settled(@row) and @row[top] >= 0

  @settle()
  proof top_has_the_sign(@row)
  if @row[top] >= 0 { return false }

  @negate()
  @settle()
  proof top_has_the_sign(@row)
  true
}

fn pass_carries<top>(edit row: Row<top>) {
  proved require every at in 0..top + 1 { is_within(row[at], Int.max_value() - limb_mask) }
  claim is_settled(row) and is_within(row[top], max_top)
  claim value_below(row, top + 1) == value_below(old row, top + 1)
  claim before out_of_range(_) { not has_room_for(value_below(old row, top + 1), top) }

  var carry = 0
  for at in 0..top {
    invariant value_below(row, top + 1) + carry * weight(at) == value_below(old row, top + 1)

    spec before = row
    limb = row[at] + carry
    row[at] = limb & limb_mask
    proof one_limb_changes(before, row, at, top + 1)
    proof carry_keeps_value(before[at], carry, at)
    carry = limb >> limb_bits
  }

  spec below_top = row
  row[top] += carry
  proof one_limb_changes(below_top, row, top, top + 1)
  proof lower_is_small(row, top)
  if not -max_top <= row[top] <= max_top { out_of_range(top) }
}

// No machine could add enough values to get here, but merging a sum with itself doubles it, and a
// multiple can start near the limit.
pub fn out_of_range(top: Int) -> never {
  if top == wide_top { panic("an exact sum is over 2^89 times the largest product") }
  panic("an exact sum is over 2^75 times the largest double")
}

// The room that README.md promises. This uses none of the row's own limits.
pub spec fn has_room_for(units: Int, top: Int) -> Bool {
  largest = doubles.units_in(F64.max_value().bits())
  is_within(
    units,
    if top == wide_top { largest * largest * (1 << 89) } else { largest * (1 << 75) },
  )
}

// The number that the limbs stand for.
pub spec fn Limbs.value(self) -> Int { value_below(@row, top + 1) }

pub spec fn value_below<top>(row: Row<top>, end: Int) -> Int {
  if 1 <= end <= top + 1 { value_below(row, end - 1) + row[end - 1] * weight(end - 1) } else { 0 }
}

pub spec fn weight(at: Int) -> Int { 1 << (limb_bits * max(at, 0)) }

pub spec fn is_settled<top>(row: Row<top>) -> Bool {
  every at in 0..top { 0 <= row[at] < 1 << limb_bits }
}

spec fn is_within(number: Int, limit: Int) -> Bool { -limit <= number <= limit }
