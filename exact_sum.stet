// Adds doubles exactly and rounds once, so a total has the same bits for any order or number of
// threads.

pub module

must only panic explicitly

import parallel
import ./bins { Bins }
import ./doubles
import ./kind { Kind, kind_of, kind_of_negation, kind_of_sum }
import ./limbs { Limbs }
import ./rounding
import ./window { Base, max_block }

// For fewer values than this, clearing and reading the bins takes more time than they save.
const min_binned_run = 4096

// After this many values have gone through bins, a window gets another try.
const max_binned_run = 1 << 17

// How many values ahead to ask for memory. The processor's own guess stops at the end of each page.
const prefetch_distance = 512

// Computed values are added in small blocks, so that the memory they come from is read meanwhile.
const computed_block = 128

// A thread takes at least this many values at a time, so that emptying its bins costs little.
const min_share = 1 << 17

// This keeps a large machine busy, and bounds the memory for accumulators that wait to be merged.
const max_shares = 512

// Returns the exact sum, rounded once, as `Accumulator.total` describes. It uses all cores.
pub fn sum(values: [F64]) -> F64 { accumulate(values).total() }

// Adds the values on all cores, and leaves the sum unrounded.
pub fn accumulate(values: [F64]) -> Accumulator {
  in_shares(values.size, shares_for(values.size), (edit own, start, end) => {
    own.add_all(values[start..end])
  })
}

// Adds `value_at(i)` for each i in `0..count`, on all cores, without making a list of them.
pub fn accumulate_by(count: Size, value_at: pure fn(Size) -> F64) -> Accumulator {
  in_shares(count, shares_for(count), (edit own, start, end) => {
    own.add_computed(start, end, value_at)
  })
}

fn shares_for(count: Size) -> Int { (count / min_share).clamp(1, max_shares) }

inline fn in_shares(
  count: Size,
  shares: Int,
  add: pure fn(edit Accumulator, Size, Size),
) -> Accumulator {
  require 1 <= shares <= max_shares

  share_size = count.ceil_div(shares)
  filled = parallel.filled_by(shares, share => {
    start = min(share * share_size, count)
    var own = Accumulator.new()
    add(edit own, start, min(start + share_size, count))
    own
  })

  var whole = Accumulator.new()
  for own in filled { whole.merge(own) }
  whole
}

// The exact sum of any doubles. It's a plain value of about 550 bytes, with nothing on the heap.
pub type Accumulator { units: Limbs, kind: Kind, last_base: Base? = none }

pub fn Accumulator.new() -> Accumulator {
  claim result.units.value() == 0 and result.kind == :finite

  Accumulator { units: Limbs.zero(), kind: :finite }
}

pub fn Accumulator.add(edit self, value: F64) {
  claim @units.value()
    == (old @units).value() + if value.is_finite() { doubles.units_in(value.bits()) } else { 0 }
  claim @kind == kind_of_sum(old @kind, kind_of(value))
  claim never allocates
  claim never panics except [limbs.out_of_range]

  head = doubles.head_of(value)
  if not doubles.is_finite(head) {
    @kind = kind_of_sum(@kind, kind_of(value))
    return
  }

  significand = Int(doubles.significand_of(value))
  @units.add(
    if doubles.is_negative(head) { -significand } else { significand },
    doubles.position_of(head),
  )
}

// Adds each value, on this thread. It's faster than calling `add` for each.
pub fn Accumulator.add_all(edit self, values: [F64]) {
  claim never allocates
  claim never panics except [limbs.out_of_range]

  @add_run(
    0,
    values.size,
    max_block,
    at => read_ahead(values, at),
    (edit own, start, end) => { own.add_block(values[start..end], true) },
  )
}

inline fn read_ahead(values: [F64], at: Size) -> F64 {
  values.prefetch(at + prefetch_distance)
  values[at]
}

inline fn Accumulator.add_computed(
  edit self,
  start: Size,
  end: Size,
  value_at: pure fn(Size) -> F64,
) {
  var block = [0.0; computed_block]
  @add_run(start, end, computed_block, value_at, (edit own, first, last) => {
    for at in 0..last - first { block[at] = value_at(first + at) }
    own.add_block(block[..last - first], false)
  })
}

// Adds a block at a time. Where the blocks keep missing their windows, it goes through bins.
inline fn Accumulator.add_run(
  edit self,
  start: Size,
  end: Size,
  block_size: Size,
  value_at: pure fn(Size) -> F64,
  add_block: fn(edit Accumulator, Size, Size) -> Bool,
) {
  var at = start, last_fitted = true
  while at < end {
    block_end = min(at + block_size, end)
    fitted = add_block(edit self, at, block_end)
    at = block_end
    if not fitted and not last_fitted and end - at >= min_binned_run {
      binned_end = min(at + max_binned_run, end)
      @add_binned(at, binned_end, value_at)
      at = binned_end
    }

    last_fitted = fitted
  }
}

// Returns whether the values fitted a window. They're added either way.
fn Accumulator.add_block(edit self, block: [F64], reads_ahead: Bool) -> Bool {
  require block.size <= max_block

  subtotal = window.subtotal(block, @last_base, reads_ahead) else {
    @last_base = none
    for value in block { @add(value) }
    return false
  }

  @last_base = subtotal.base
  @units.add(Int(subtotal.scaled & 0xffff_ffff), subtotal.base)
  @units.add(Int((subtotal.scaled >> 32) & 0xffff_ffff), subtotal.base + 32)
  @units.add(Int(subtotal.scaled >> 64), subtotal.base + 64)
  true
}

fn Accumulator.add_binned(edit self, start: Size, end: Size, value_at: pure fn(Size) -> F64) {
  // Neighbors often share an exponent. With a set of bins each, they needn't wait for each other.
  var even = Bins.new(), odd = Bins.new(), at = start
  while at + 2 <= end {
    @add_through(edit even, value_at(at))
    @add_through(edit odd, value_at(at + 1))
    at += 2
  }

  even.pour_all(edit @units)
  odd.pour_all(edit @units)
  if at < end { @add(value_at(at)) }
}

inline fn Accumulator.add_through(edit self, edit bins: Bins, value: F64) {
  if not bins.try_add(value) {
    bins.pour(doubles.head_of(value), edit @units)
    @add(value)
  }
}

// Adds all that another accumulator holds, with no rounding.
pub fn Accumulator.merge(edit self, other: Accumulator) {
  claim @units.value() == (old @units).value() + other.units.value()
  claim @kind == kind_of_sum(old @kind, other.kind)
  claim never allocates
  claim never panics except [limbs.out_of_range]

  @units.merge(other.units)
  @kind = kind_of_sum(@kind, other.kind)
}

// Takes away all that another accumulator holds, with no rounding. This finds a difference that's
// too small to show in the two totals. It's the same as adding the negation of each of its values.
pub fn Accumulator.subtract(edit self, other: Accumulator) {
  claim @units.value() == (old @units).value() - other.units.value()
  claim @kind == kind_of_sum(old @kind, kind_of_negation(other.kind))
  claim never allocates
  claim never panics except [limbs.out_of_range]

  var negated = Accumulator { units: other.units, kind: kind_of_negation(other.kind) }
  negated.units.negate()
  @merge(negated)
}

// Returns the sum so far, rounded to the nearest double, with ties going to even.
//
// If any value was NaN, or there were infinities of both signs, it's NaN. Otherwise, if there was
// an infinity, it's that infinity. A sum of finite values is only infinite if the whole of it is
// too large for a double, and a sum of zero is +0.
pub fn Accumulator.total(self) -> F64 {
  claim if @kind == :finite {
    rounding.rounds_to(@units.value(), result.bits())
  } else {
    kind_of(result) == @kind
  }

  claim never allocates
  claim never panics except [limbs.out_of_range]

  match @kind {
    :finite => rounding.nearest_double(@units)
    :plus_infinity => F64.infinity()
    :minus_infinity => -F64.infinity()
    :nan => F64.nan()
  }
}
