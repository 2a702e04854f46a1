// Adds doubles exactly and rounds once, so a total has the same bits for any order or number of
// threads.

pub module

must only panic explicitly

import parallel
import ./doubles
import ./kind { kind_of, kind_of_negation, kind_of_sum }
import ./limbs
import ./rounding
import ./tally { Tally }

// A thread takes at least this many values at a time, so that emptying its bins costs little.
const min_share = 1 << 17

// This keeps a large machine busy, and bounds the memory for accumulators that wait to be merged.
const max_shares = 512

// Returns the exact sum, rounded once, as `Accumulator.total` describes. It uses all cores.
pub fn sum(values: [F64]) -> F64 { accumulate(values).total() }

// Adds the values on all cores, and leaves the sum unrounded.
pub fn accumulate(values: [F64]) -> Accumulator {
  in_shares(values.size, shares_for(values.size), (edit own, start, end) => {
    own.add_all(values[start..end])
  })
}

// Adds `value_at(i)` for each i in `0..count`, on all cores, without making a list of them.
pub fn accumulate_by(count: Size, value_at: pure fn(Size) -> F64) -> Accumulator {
  in_shares(count, shares_for(count), (edit own, start, end) => {
    own.add_computed(end - start, at => value_at(start + at))
  })
}

fn shares_for(count: Size) -> Int { (count / min_share).clamp(1, max_shares) }

inline fn in_shares(count: Size, shares: Int, add: pure fn(edit Tally, Size, Size)) -> Accumulator {
  require 1 <= shares <= max_shares

  share_size = count.ceil_div(shares)
  filled = parallel.filled_by(shares, share => {
    start = min(share * share_size, count)
    var own = Tally.new()
    add(edit own, start, min(start + share_size, count))
    own
  })

  var whole = Tally.new()
  for own in filled { whole.merge(own) }
  Accumulator { tally: whole }
}

// The exact sum of any doubles. It's a plain value of about 550 bytes, with nothing on the heap.
pub type Accumulator { tally: Tally }

pub fn Accumulator.new() -> Accumulator {
  claim result.tally.units.value() == 0 and result.tally.kind == :finite

  Accumulator { tally: Tally.new() }
}

pub fn Accumulator.add(edit self, value: F64) {
  claim @tally.units.value()
    == (old @tally).units.value()
      + if value.is_finite() { doubles.units_in(value.bits()) } else { 0 }
  claim @tally.kind == kind_of_sum((old @tally).kind, kind_of(value))
  claim never allocates
  claim never panics except [limbs.out_of_range]

  @tally.add(value)
}

// Adds each value, on this thread. It's faster than calling `add` for each.
pub fn Accumulator.add_all(edit self, values: [F64]) {
  claim never allocates
  claim never panics except [limbs.out_of_range]

  @tally.add_all(values)
}

// Adds all that another accumulator holds, with no rounding.
pub fn Accumulator.merge(edit self, other: Accumulator) {
  claim @tally.units.value() == (old @tally).units.value() + other.tally.units.value()
  claim @tally.kind == kind_of_sum((old @tally).kind, other.tally.kind)
  claim never allocates
  claim never panics except [limbs.out_of_range]

  @tally.merge(other.tally)
}

// Takes away all that another accumulator holds, with no rounding. This finds a difference that's
// too small to show in the two totals. It's the same as adding the negation of each of its values.
pub fn Accumulator.subtract(edit self, other: Accumulator) {
  claim @tally.units.value() == (old @tally).units.value() - other.tally.units.value()
  claim @tally.kind == kind_of_sum((old @tally).kind, kind_of_negation(other.tally.kind))
  claim never allocates
  claim never panics except [limbs.out_of_range]

  @tally.subtract(other.tally)
}

// Returns the sum so far, rounded to the nearest double, with ties going to even.
//
// If any value was NaN, or there were infinities of both signs, it's NaN. Otherwise, if there was
// an infinity, it's that infinity. A sum of finite values is only infinite if the whole of it is
// too large for a double, and a sum of zero is +0.
pub fn Accumulator.total(self) -> F64 {
  claim if @tally.kind == :finite {
    rounding.rounds_to(@tally.units.value(), result.bits())
  } else {
    kind_of(result) == @tally.kind
  }

  claim never allocates
  claim never panics except [limbs.out_of_range]

  @tally.total()
}
