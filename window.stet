// The fast way into the limbs, for a block of values whose sizes aren't too far apart.
//
// A window is a pair of limbs that's placed just under the block's largest value. Each significand
// is shifted into place and added to both. The pair stays in registers, and each lane of a vector
// has its own, so eight values go in at once.

part proofs/window

import ./doubles { fraction_bits, implicit_bit, max_position, sign_bit, units_in_all }
import ./kind { kind_of_all }

// The window's two limbs are this far apart, and it's the most that a significand is shifted. So a
// block can span 16 powers of ten.
const reach = 54

// The ten spare bits in each limb hold the carries of this many values.
pub const max_block = 1024

const lanes = 8

// Where a window starts. Its highest place is then that of a finite double.
pub type Base = Int where 0 <= it <= max_position - reach

// The sum of a block, which is scaled * 2^base units.
pub data Subtotal { scaled: i128 where -max_scaled <= it <= max_scaled, base: Base }

const max_scaled: i128 = ((1 << 53) - 1) << 64

pub spec fn Subtotal.is_sum_of(self, block: [F64]) -> Bool {
  kind_of_all(block, block.size) == :finite
    and @scaled * (1 << @base) == units_in_all(block, block.size)
}

// Returns the exact sum, or none if a value isn't finite, is subnormal, or is too small beside the
// largest. Zeros always fit. If `reads_ahead`, it asks for the memory that follows the block.
//
// Neighboring blocks usually fit the same window, so it saves a pass to guess the last one's base.
pub inline fn subtotal(block: [F64], guess: Base?, reads_ahead: Bool) -> Subtotal? {
  require block.size <= max_block
  claim if result is some(found) { found.is_sum_of(block) }

  if block.size >= lanes { return subtotal_of_rows(block, guess, reads_ahead) }

  var padded = [0.0; lanes]
  padded[..block.size].copy_from(block)
  proof doubles.zeros_add_no_units(padded, block.size, lanes)
  subtotal_of_rows(padded, guess, false)
}

simd fn subtotal_of_rows(block: [F64], guess: Base?, reads_ahead: Bool) -> Subtotal? {
  require lanes <= block.size <= max_block
  claim if result is some(found) { found.is_sum_of(block) }

  if guess is some(base) and subtotal_at(block, base, reads_ahead) is some(found) { return found }
  subtotal_at(block, base_for(block), reads_ahead)
}

// `high` gets each value without its lowest `reach` bits. `low` gets its lowest 64 bits, and is
// meant to wrap, since `high` says what's lost. `shifts` gets the bits of every shift's count, so
// it's negative once a value has missed the window. Such a value spoils both limbs, and only then
// can `high` wrap.
type Window { low: [u64; lanes], high: [Int; lanes], shifts: [Int; lanes] }

inline fn subtotal_at(block: [F64], base: Base, reads_ahead: Bool) -> Subtotal? {
  require lanes <= block.size <= max_block
  claim if result is some(found) { found.is_sum_of(block) }

  ahead = if reads_ahead { max_block } else { 0 }
  var window = Window { low: [0; lanes], high: [0; lanes], shifts: [0; lanes] }, at: Size = 0
  while at + lanes <= block.size {
    invariant at <= block.size and window.has_first(block, base, at)

    block.prefetch(at + ahead)
    for lane in 0..lanes {
      invariant window.has_first(block, base, at + lane)

      window.add(lane, block[at + lane], base)
    }

    at += lanes
  }

  if at < block.size {
    // The last row overlaps the one before it, so it leaves out the values that are already in.
    last = block.size - lanes
    for lane in 0..lanes {
      invariant window.has_first(block, base, max(last + lane, at))

      value = block[last + lane]
      window.add(lane, if last + lane >= at { value } else { 0.0 }, base)
    }
  }

  (low, high, shifts) = window.across_lanes()
  if shifts < 0 { return none }

  proof all_that_fit_add_up(block, base, block.size)
  proof limbs_join(low, high, scaled_in(block, base, block.size), high_in(block, base, block.size))
  below_high = low -% (u64.wrap(high) <<% reach)
  Subtotal { scaled: i128(high) * (1 << reach) + below_high, base }
}

inline fn Window.add(edit self, lane: Int, value: F64, base: Base) {
  require 0 <= lane < lanes
  claim @is_spoiled() == ((old self).is_spoiled() or not fits_at(value, base))
  claim if fits_at(value, base) {
    is_same_word(@all_low(), (old self).all_low() + scaled_of(value, base))
      and is_same_word(@all_high(), (old self).all_high() + high_of(value, base))
  }

  (low, high, shifts) = shifted(value, base)
  @low[lane] = @low[lane] +% low
  @high[lane] = @high[lane] +% high
  @shifts[lane] |= shifts
}

// Returns what a value brings to each row of a window.
inline fn shifted(value: F64, base: Base) -> (u64, Int, Int) {
  claim (result.2 >= 0) == fits_at(value, base)
  claim if fits_at(value, base) {
    is_same_word(result.0, scaled_of(value, base)) and result.1 == high_of(value, base)
  }

  bits = value.bits()
  magnitude = bits & ~sign_bit
  up = if magnitude != 0 { Int(magnitude >> fraction_bits) - (base + 1) } else { 0 }
  down = reach - up
  significand = if magnitude != 0 { Int((bits & (implicit_bit - 1)) | implicit_bit) } else { 0 }
  signed = if Int.wrap(bits) < 0 { -significand } else { significand }
  proof if 0 <= up <= reach { shifts_agree(signed, up) }

  // The masks change nothing for a value that fits.
  (u64.wrap(signed) <<% (up & 63), signed >> (down & 63), up | down)
}

inline fn Window.across_lanes(self) -> (u64, Int, Int) {
  claim is_same_word(result.0, @all_low()) and is_same_word(result.1, @all_high())
  claim (result.2 < 0) == @is_spoiled()

  var low: u64 = 0, high = 0, shifts = 0
  for lane in 0..lanes {
    low = low +% @low[lane]
    high = high +% @high[lane]
    shifts |= @shifts[lane]
  }

  (low, high, shifts)
}

// Places a window so that the largest value is shifted furthest, as near as the range allows.
inline fn base_for(block: [F64]) -> Base {
  require block.size >= lanes

  // Two rows, so that a comparison needn't wait for the one before it.
  var even = [0.0; lanes], odd = [0.0; lanes], at: Size = 0
  while at + 2 * lanes < block.size {
    keep_larger(edit even, block, at)
    keep_larger(edit odd, block, at + lanes)
    at += 2 * lanes
  }

  keep_larger(edit even, block, min(at, block.size - lanes))
  keep_larger(edit odd, block, block.size - lanes)

  var largest: u64 = 0
  for lane in 0..lanes {
    largest = max(largest, (if even[lane] > odd[lane] { even[lane] } else { odd[lane] }).bits())
  }

  (Int(largest >> fraction_bits) - 1 - reach).clamp(0, max_position - reach)
}

inline fn keep_larger(edit largest: [F64; lanes], block: [F64], at: Size) {
  require at + lanes <= block.size

  for lane in 0..lanes {
    size = block[at + lane].abs()
    largest[lane] = if size > largest[lane] { size } else { largest[lane] }
  }
}
