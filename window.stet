// The fast way into the limbs, for a block of values whose sizes aren't too far apart.
//
// A window is a pair of limbs that's placed just under the block's largest value. Each significand
// is shifted into place and added to both. The pair stays in registers, and each lane of a vector
// has its own, so eight values go in at once.

import ./doubles { fraction_bits, implicit_bit, max_position, sign_bit }

// The window's two limbs are this far apart, and it's the most that a significand is shifted. So a
// block can span 16 powers of ten.
const reach = 54

// The ten spare bits in each limb hold the carries of this many values.
pub const max_block = 1024

const lanes = 8

// Where a window starts. Its highest place is then that of a finite double.
pub type Base = Int where 0 <= it <= max_position - reach

// The sum of a block, which is scaled * 2^base units.
pub data Subtotal { scaled: i128 where -max_scaled <= it <= max_scaled, base: Base }

const max_scaled: i128 = ((1 << 53) - 1) << 64

// Returns the exact sum, or none if a value isn't finite, is subnormal, or is too small beside the
// largest. Zeros always fit. If `reads_ahead`, it asks for the memory that follows the block.
//
// Neighboring blocks usually fit the same window, so it saves a pass to guess the last one's base.
pub inline fn subtotal(block: [F64], guess: Base?, reads_ahead: Bool) -> Subtotal? {
  require block.size <= max_block

  if block.size >= lanes { return subtotal_of_rows(block, guess, reads_ahead) }

  var padded = [0.0; lanes]
  for at, value in block { padded[at] = value }
  subtotal_of_rows(padded, guess, false)
}

simd fn subtotal_of_rows(block: [F64], guess: Base?, reads_ahead: Bool) -> Subtotal? {
  require lanes <= block.size <= max_block

  if guess is some(base) and subtotal_at(block, base, reads_ahead) is some(found) { return found }
  subtotal_at(block, base_for(block), reads_ahead)
}

// `high` gets each value without its lowest `reach` bits. `low` gets its lowest 64 bits, and is
// meant to wrap, since `high` says what's lost. `shifts` gets the bits of every shift's count.
type Window { low: [u64; lanes], high: [Int; lanes], shifts: [Int; lanes] }

inline fn subtotal_at(block: [F64], base: Base, reads_ahead: Bool) -> Subtotal? {
  require lanes <= block.size <= max_block

  ahead = if reads_ahead { max_block } else { 0 }
  var window = Window { low: [0; lanes], high: [0; lanes], shifts: [0; lanes] }, at: Size = 0
  while at + lanes <= block.size {
    block.prefetch(at + ahead)
    for lane in 0..lanes { window.add(lane, block[at + lane], base) }
    at += lanes
  }

  if at < block.size {
    // The last row overlaps the one before it, so it leaves out the values that are already in.
    last = block.size - lanes
    for lane in 0..lanes {
      value = block[last + lane]
      window.add(lane, if last + lane >= at { value } else { 0.0 }, base)
    }
  }

  var low: u64 = 0, high = 0, shifts = 0
  for lane in 0..lanes {
    low = low +% window.low[lane]
    high = high +% window.high[lane]
    shifts |= window.shifts[lane]
  }

  // A value is inside the window if neither of its shifts is negative. Any other spoils the limbs.
  if shifts < 0 { return none }

  below_high = low -% (u64.wrap(high) <<% reach)
  Subtotal { scaled: i128(high) * (1 << reach) + below_high, base }
}

inline fn Window.add(edit self, lane: Int, value: F64, base: Base) {
  require 0 <= lane < lanes

  bits = value.bits()
  magnitude = bits & ~sign_bit
  up = if magnitude != 0 { Int(magnitude >> fraction_bits) - (base + 1) } else { 0 }
  down = reach - up
  significand = if magnitude != 0 { Int((bits & (implicit_bit - 1)) | implicit_bit) } else { 0 }
  signed = if Int.wrap(bits) < 0 { -significand } else { significand }
  @shifts[lane] |= up | down
  @low[lane] = @low[lane] +% (u64.wrap(signed) <<% (up & 63))
  @high[lane] = @high[lane] +% (signed >> (down & 63))
}

inline fn base_for(block: [F64]) -> Base {
  require block.size >= lanes

  // Two rows, so that a comparison needn't wait for the one before it.
  var even = [0.0; lanes], odd = [0.0; lanes], at: Size = 0
  while at + 2 * lanes < block.size {
    keep_larger(edit even, block, at)
    keep_larger(edit odd, block, at + lanes)
    at += 2 * lanes
  }

  keep_larger(edit even, block, min(at, block.size - lanes))
  keep_larger(edit odd, block, block.size - lanes)

  var largest: u64 = 0
  for lane in 0..lanes {
    largest = max(largest, (if even[lane] > odd[lane] { even[lane] } else { odd[lane] }).bits())
  }

  (Int(largest >> fraction_bits) - 1 - reach).clamp(0, max_position - reach)
}

inline fn keep_larger(edit largest: [F64; lanes], block: [F64], at: Size) {
  require at + lanes <= block.size

  for lane in 0..lanes {
    size = block[at + lane].abs()
    largest[lane] = if size > largest[lane] { size } else { largest[lane] }
  }
}
