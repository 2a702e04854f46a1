// An exact sum in limbs, and each way of adding values to it on one thread.

import ./bins { Bins }
import ./doubles
import ./kind { Kind, kind_of, kind_of_negation, kind_of_sum }
import ./limbs { Limbs }
import ./rounding
import ./window { Base, max_block }

// For fewer values than this, clearing and reading the bins takes more time than they save.
pub const min_binned_run = 4096

// After this many values have gone through bins, a window gets another try.
pub const max_binned_run = 1 << 17

// How many values ahead to ask for memory. The processor's own guess stops at the end of each page.
const prefetch_distance = 512

// Computed values are added in small blocks, so that the memory they come from is read meanwhile.
const computed_block = 128

pub type Tally {
  // The sum of the finite values.
  pub readonly units: Limbs,
  pub readonly kind: Kind,
  // Where the last block's window was, if it fitted one.
  last_base: Base? = none,
}

pub fn Tally.new() -> Tally {
  claim result.units.value() == 0 and result.kind == :finite

  Tally { units: Limbs.zero(), kind: :finite }
}

pub fn Tally.add(edit self, value: F64) {
  claim @units.value()
    == (old @units).value() + if value.is_finite() { doubles.units_in(value.bits()) } else { 0 }
  claim @kind == kind_of_sum(old @kind, kind_of(value))
  claim never allocates
  claim never panics except [limbs.out_of_range]

  head = doubles.head_of(value)
  if not doubles.is_finite(head) {
    @kind = kind_of_sum(@kind, kind_of(value))
    return
  }

  significand = Int(doubles.significand_of(value))
  @units.add(
    if doubles.is_negative(head) { -significand } else { significand },
    doubles.position_of(head),
  )
}

pub fn Tally.add_all(edit self, values: [F64]) {
  claim never allocates
  claim never panics except [limbs.out_of_range]

  @add_run(
    0,
    values.size,
    max_block,
    at => read_ahead(values, at),
    (edit own, start, end) => { own.add_block(values[start..end], true) },
  )
}

inline fn read_ahead(values: [F64], at: Size) -> F64 {
  values.prefetch(at + prefetch_distance)
  values[at]
}

pub inline fn Tally.add_computed(
  edit self,
  start: Size,
  end: Size,
  value_at: pure fn(Size) -> F64,
) {
  var block = [0.0; computed_block]
  @add_run(start, end, computed_block, value_at, (edit own, first, last) => {
    for at in 0..last - first { block[at] = value_at(first + at) }
    own.add_block(block[..last - first], false)
  })
}

// Adds a block at a time. Where the blocks keep missing their windows, it goes through bins.
inline fn Tally.add_run(
  edit self,
  start: Size,
  end: Size,
  block_size: Size,
  value_at: pure fn(Size) -> F64,
  add_block: fn(edit Tally, Size, Size) -> Bool,
) {
  var at = start, last_fitted = true
  while at < end {
    block_end = min(at + block_size, end)
    fitted = add_block(edit self, at, block_end)
    at = block_end
    if not fitted and not last_fitted and end - at >= min_binned_run {
      binned_end = min(at + max_binned_run, end)
      @add_binned(at, binned_end, value_at)
      at = binned_end
    }

    last_fitted = fitted
  }
}

// Returns whether the values fitted a window. They're added either way.
fn Tally.add_block(edit self, block: [F64], reads_ahead: Bool) -> Bool {
  require block.size <= max_block

  subtotal = window.subtotal(block, @last_base, reads_ahead) else {
    @last_base = none
    for value in block { @add(value) }
    return false
  }

  @last_base = subtotal.base
  @units.add(Int(subtotal.scaled & 0xffff_ffff), subtotal.base)
  @units.add(Int((subtotal.scaled >> 32) & 0xffff_ffff), subtotal.base + 32)
  @units.add(Int(subtotal.scaled >> 64), subtotal.base + 64)
  true
}

fn Tally.add_binned(edit self, start: Size, end: Size, value_at: pure fn(Size) -> F64) {
  // Neighbors often share an exponent. With a set of bins each, they needn't wait for each other.
  var even = Bins.new(), odd = Bins.new(), at = start
  while at + 2 <= end {
    @add_through(edit even, value_at(at))
    @add_through(edit odd, value_at(at + 1))
    at += 2
  }

  even.pour_all(edit @units)
  odd.pour_all(edit @units)
  if at < end { @add(value_at(at)) }
}

inline fn Tally.add_through(edit self, edit bins: Bins, value: F64) {
  if not bins.try_add(value) {
    bins.pour(doubles.head_of(value), edit @units)
    @add(value)
  }
}

pub fn Tally.merge(edit self, other: Tally) {
  claim @units.value() == (old @units).value() + other.units.value()
  claim @kind == kind_of_sum(old @kind, other.kind)
  claim never allocates
  claim never panics except [limbs.out_of_range]

  @units.merge(other.units)
  @kind = kind_of_sum(@kind, other.kind)
}

pub fn Tally.subtract(edit self, other: Tally) {
  claim @units.value() == (old @units).value() - other.units.value()
  claim @kind == kind_of_sum(old @kind, kind_of_negation(other.kind))
  claim never allocates
  claim never panics except [limbs.out_of_range]

  var negated = Tally { units: other.units, kind: kind_of_negation(other.kind) }
  negated.units.negate()
  @merge(negated)
}

pub fn Tally.total(self) -> F64 {
  claim if @kind == :finite {
    rounding.rounds_to(@units.value(), result.bits())
  } else {
    kind_of(result) == @kind
  }

  claim never allocates
  claim never panics except [limbs.out_of_range]

  match @kind {
    :finite => rounding.nearest_double(@units)
    :plus_infinity => F64.infinity()
    :minus_infinity => -F64.infinity()
    :nan => F64.nan()
  }
}
