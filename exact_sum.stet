// Adds doubles exactly and rounds once, so a total has the same bits for any order or number of
// threads.
//
// Every finite double is a whole number of units of 2^-1074 (doubles.stet). A sum holds that number
// in a row of limbs (limbs.stet), and notes infinities and NaN beside it (kind.stet). Threads fill
// sums of their own, which are then merged (shares.stet), and a total is rounded from the limbs
// (rounding.stet). Claims say what a sum holds with `Held` (held.stet).
//
// Values reach the limbs in one of three ways, which tally.stet chooses among. A block of them
// usually goes through a pair of limbs in vector registers (window.stet). One that doesn't fit
// there goes in a value at a time, and a long run of those goes through bins (bins.stet).
//
// This file has the calls that add and total plain values. Its parts have the other public calls.

pub module

must only panic explicitly

part shares, products, wide_accumulator, either_sum, signs, quotients, multiples
part proofs/shares, proofs/multiples

import parallel
import ./doubles { units_in_finite, units_shift, with_sign }
import ./held { Held, listed, listed_pairs, paired }
import ./kind { Kind, kind_of_negation, kind_of_sum }
import ./limbs { WideLimbs }
import ./ratio_rounding { Digits, infinity_bits, is_nearest_ratio }
import ./tally { Tally, is_total_of }
import ./window { max_block }

// Values that come one at a time wait until there are this many, and then go in as a block.
const batch_size = 80

// Whether a total is the true sum of the values, rounded as `Accumulator.total` describes. Claim
// this of a function that calls `accumulate_by`, to have it proved for the values that you compute.
pub spec fn is_sum_of(total: F64, values: [F64]) -> Bool { is_total_of(total, Held.of_all(values)) }

// Returns the exact sum, rounded once, as `Accumulator.total` describes. It uses all cores.
pub fn sum(values: [F64]) -> F64 {
  claim is_sum_of(result, values)

  if values.size <= max_block { return tally.total_of_block(values, true) }
  accumulate(values).total()
}

// Adds the values on all cores, and leaves the sum unrounded.
pub fn accumulate(values: [F64]) -> Accumulator {
  claim result.held() == Held.of_all(values)

  if values.size < batch_size {
    var few = Accumulator.new()
    few.add_all(values)
    return few
  }

  tally = sum_in_shares(values.size, shares_for(values.size), (start, end) => {
    tally_of(values[start..end])
  })

  Accumulator { tally }
}

// Adds `value_at(i)` for each i in `0..count`, on all cores, without making a list of them.
pub inline fn accumulate_by(count: Size, value_at: pure fn(Size) -> F64) -> Accumulator {
  spec values = listed(0, count, value_at)
  claim result.held() == Held.of_all(values)

  if count >= batch_size { return accumulate_many(count, shares_for(count), value_at) }

  var few = Accumulator.new()
  for at in 0..count {
    invariant identical(few.batch[..at], values[..at])

    few.batch[at] = value_at(at)
  }

  few.waiting = count
  few
}

fn accumulate_many(count: Size, shares: Shares, value_at: pure fn(Size) -> F64) -> Accumulator {
  spec values = listed(0, count, value_at)
  claim result.held() == Held.of_all(values)

  prove every start in 0..=count, end in start..=count {
    identical(listed(start, end, value_at), values[start..end])
  }

  tally = sum_in_shares(count, shares, (start, end) => tally_by(start, end, value_at))
  Accumulator { tally }
}

inline fn tally_of(values: [F64]) -> Tally {
  claim result.held() == Held.of_all(values)
  claim never allocates
  claim never panics except [limbs.out_of_range]
  claim terminates

  var own = Tally.new()
  own.add_all(values)
  own
}

// A caller's function may allocate, so the claim that this doesn't is in proved.stet.
internal inline fn tally_by(start: Size, end: Size, value_at: pure fn(Size) -> F64) -> Tally {
  require start <= end
  claim result.held() == Held.of_all(listed(start, end, value_at))

  var own = Tally.new()
  own.add_computed(end - start, at => value_at(start + at))
  own
}

// The exact sum of any doubles. It's a plain value of about 1.2 KB, with nothing on the heap.
pub type Accumulator {
  // The first `waiting` values of the batch are part of the sum, but aren't in the tally yet.
  waiting: Int where 0 <= it < batch_size = 0,
  batch: [F64; batch_size] = [0.0; batch_size],
  tally: Tally,
}

spec fn Accumulator.held(self) -> Held { @tally.held().plus(Held.of_all(@batch[..@waiting])) }

pub inline fn Accumulator.new() -> Accumulator {
  claim result.held() == Held.nothing()

  Accumulator { tally: Tally.new() }
}

pub inline fn Accumulator.add(edit self, value: F64) {
  claim @held() == (old self).held().plus(Held.of(value))
  claim never allocates
  claim never panics except [limbs.out_of_range]
  claim terminates

  @batch[@waiting] = value
  if @waiting + 1 < batch_size {
    @waiting += 1
  } else {
    _ = @tally.add_block(@batch, false)
    @waiting = 0
  }
}

// Adds each value, on this thread. It's faster than calling `add` for each.
pub fn Accumulator.add_all(edit self, values: [F64]) {
  claim @held() == (old self).held().plus(Held.of_all(values))
  claim never allocates
  claim never panics except [limbs.out_of_range]
  claim terminates

  end = @waiting + values.size
  if end < batch_size {
    @batch[@waiting..end].copy_from(values)
    proof held.lists_join((old @batch)[..@waiting], values)
    @waiting = end
    return
  }

  if @waiting > 0 { _ = @tally.add_block(@batch[..@waiting], false) }

  @waiting = 0
  @tally.add_all(values)
}

// Adds all that another accumulator holds, with no rounding.
pub fn Accumulator.merge(edit self, other: Accumulator) {
  claim @held() == (old self).held().plus(other.held())
  claim never allocates
  claim never panics except [limbs.out_of_range]
  claim terminates

  @tally.merge(other.whole())
}

// Takes away all that another accumulator holds, with no rounding. This finds a difference that's
// too small to show in the two totals. It's the same as adding the negation of each of its values.
pub fn Accumulator.subtract(edit self, other: Accumulator) {
  claim @held() == (old self).held().plus(other.held().negated())
  claim never allocates
  claim never panics except [limbs.out_of_range]
  claim terminates

  @tally.subtract(other.whole())
}

// Returns the sum so far, rounded to the nearest double, with ties going to even.
//
// If any value was NaN, or there were infinities of both signs, it's NaN. Otherwise, if there was
// an infinity, it's that infinity. A sum of finite values is only infinite if the whole of it is
// too large for a double, and a sum of zero is +0.
pub fn Accumulator.total(self) -> F64 {
  claim is_total_of(result, @held())
  claim never allocates
  claim never panics except [limbs.out_of_range]
  claim terminates

  if not @tally.is_used { return tally.total_of_block(@batch[..@waiting], false) }
  @whole().total()
}

// Returns a tally that has the waiting values too.
fn Accumulator.whole(self) -> Tally {
  claim result.held() == @held()

  var whole = @tally
  if @waiting > 0 { _ = whole.add_block(@batch[..@waiting], false) }
  whole
}
