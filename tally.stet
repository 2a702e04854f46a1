// An exact sum in limbs, and each way of adding values to it on one thread.

import ./bins { Bins }
import ./doubles { units_in_all, units_in_finite }
import ./kind { Kind, kind_of, kind_of_all, kind_of_negation, kind_of_sum }
import ./limbs { Limbs }
import ./rounding
import ./window { Base, max_block }

// A shorter run uses neither strips nor bins, which take longer to clear and read than they'd save.
pub const min_long_run = 4096

// After this many values have gone through bins, a window gets another try.
pub const max_binned_run = 1 << 17

// How many values ahead to ask for memory. The processor's own guess stops at the end of each page.
const prefetch_distance = 512

// One core gets memory faster from several places at once than from one. So a long run is cut into
// strips, and each step takes a short piece from every strip. These sizes were found by timing.
const list_strips = 2
const list_piece = 128
const computed_strips = 8
const computed_piece = 16
const computed_block = computed_strips * computed_piece

pub type Tally {
  // The sum of the finite values.
  pub readonly units: Limbs,
  pub readonly kind: Kind,
  // Until something has been added, a total needn't look at the limbs.
  pub readonly is_used: Bool = false,
  // Where the last block's window was, if it fitted one.
  last_base: Base? = none,
}
  claim @is_used or (@units.value() == 0 and @kind == :finite)

pub inline fn Tally.new() -> Tally {
  claim result.units.value() == 0 and result.kind == :finite

  Tally { units: Limbs.zero(), kind: :finite }
}

pub fn Tally.add(edit self, value: F64) {
  claim @units.value() == (old @units).value() + units_in_finite(value)
  claim @kind == kind_of_sum(old @kind, kind_of(value))
  claim @is_used
  claim never allocates
  claim never panics except [limbs.out_of_range]

  @is_used = true
  head = doubles.head_of(value)
  if not doubles.is_finite(head) {
    @kind = kind_of_sum(@kind, kind_of(value))
    return
  }

  significand = Int(doubles.significand_of(value))
  @units.add(
    if doubles.is_negative(head) { -significand } else { significand },
    doubles.position_of(head),
  )
}

pub fn Tally.add_all(edit self, values: [F64]) {
  claim never allocates
  claim never panics except [limbs.out_of_range]

  length = strip_length(values.size, list_strips, list_piece)
  @add_strips(
    length,
    list_strips,
    list_piece,
    at => read_ahead(values, at),
    (edit own, done) => {
      var fitted = true
      for strip in 0..list_strips {
        first = strip * length + done
        if not own.add_block(values[first..first + list_piece], true) { fitted = false }
      }

      fitted
    },
  )

  for block in values[list_strips * length..].chunks(max_block) { _ = @add_block(block, true) }
}

inline fn read_ahead(values: [F64], at: Size) -> F64 {
  values.prefetch(at + prefetch_distance)
  values[at]
}

pub inline fn Tally.add_computed(edit self, count: Size, value_at: pure fn(Size) -> F64) {
  var block = [0.0; computed_block]
  length = strip_length(count, computed_strips, computed_piece)
  @add_strips(length, computed_strips, computed_piece, value_at, (edit own, done) => {
    for strip in 0..computed_strips {
      for k in 0..computed_piece {
        block[strip * computed_piece + k] = value_at(strip * length + done + k)
      }
    }

    own.add_block(block, false)
  })

  for first in computed_strips * length..count by computed_block {
    size = min(count - first, computed_block)
    for k in 0..size { block[k] = value_at(first + k) }
    _ = @add_block(block[..size], false)
  }
}

// A strip is a whole number of pieces. A short run isn't cut into strips at all.
inline fn strip_length(count: Size, strips: Size, piece: Size) -> Size {
  if count < min_long_run { 0 } else { count / (strips * piece) * piece }
}

// Adds strips that lie end to end. `add_step` adds the next piece of each, and says whether they
// fitted windows. Where they keep missing, the values go through bins for a while.
inline fn Tally.add_strips(
  edit self,
  length: Size,
  strips: Size,
  piece: Size,
  value_at: pure fn(Size) -> F64,
  add_step: fn(edit Tally, Size) -> Bool,
) {
  steps = length / piece
  var step = 0, last_fitted = true
  while step < steps {
    fitted = add_step(edit self, step * piece)
    step += 1
    if not fitted and not last_fitted and (steps - step) * piece * strips >= min_long_run {
      end = min(step + max_binned_run / (piece * strips), steps)
      @add_binned(strips, length, step * piece, end * piece, value_at)
      step = end
    }

    last_fitted = fitted
  }
}

// Returns whether the values fitted a window. They're added either way.
pub fn Tally.add_block(edit self, block: [F64], reads_ahead: Bool) -> Bool {
  require block.size <= max_block
  claim @units.value() == (old @units).value() + units_in_all(block, block.size)
  claim @kind == kind_of_sum(old @kind, kind_of_all(block, block.size))

  subtotal = window.subtotal(block, @last_base, reads_ahead) else {
    @last_base = none
    @add_each(block)
    return false
  }

  @is_used = true
  @last_base = subtotal.base
  @units.add_wide(subtotal.scaled, subtotal.base)
  true
}

fn Tally.add_each(edit self, values: [F64]) {
  claim @units.value() == (old @units).value() + units_in_all(values, values.size)
  claim @kind == kind_of_sum(old @kind, kind_of_all(values, values.size))

  for value in values { @add(value) }
}

// Adds the values from `start` to `end` of each strip.
fn Tally.add_binned(
  edit self,
  strips: Size,
  length: Size,
  start: Size,
  end: Size,
  value_at: pure fn(Size) -> F64,
) {
  require start <= end <= length, (end - start) % 2 == 0, strips * length <= 1 << 56

  @is_used = true

  // Neighbors often share an exponent. With a set of bins each, they needn't wait for each other.
  var even = Bins.new(), odd = Bins.new()
  for strip in 0..strips {
    for pair in 0..(end - start) / 2 {
      at = strip * length + start + 2 * pair
      @add_through(edit even, value_at(at))
      @add_through(edit odd, value_at(at + 1))
    }
  }

  bins.add_both(even, odd, edit @units)
}

inline fn Tally.add_through(edit self, edit through: Bins, value: F64) {
  require @is_used

  if not through.try_add(value) {
    through.pour(doubles.head_of(value), edit @units)
    @add(value)
  }
}

pub fn Tally.merge(edit self, other: Tally) {
  claim @units.value() == (old @units).value() + other.units.value()
  claim @kind == kind_of_sum(old @kind, other.kind)
  claim never allocates
  claim never panics except [limbs.out_of_range]

  @is_used = true
  @units.merge(other.units)
  @kind = kind_of_sum(@kind, other.kind)
}

pub fn Tally.subtract(edit self, other: Tally) {
  claim @units.value() == (old @units).value() - other.units.value()
  claim @kind == kind_of_sum(old @kind, kind_of_negation(other.kind))
  claim never allocates
  claim never panics except [limbs.out_of_range]

  var negated = Tally { units: other.units, kind: kind_of_negation(other.kind), is_used: true }
  negated.units.negate()
  @merge(negated)
}

pub fn Tally.total(self) -> F64 {
  claim is_total_of(result, @units.value(), @kind)
  claim never allocates
  claim never panics except [limbs.out_of_range]

  match @kind {
    :finite => rounding.nearest_double(@units)
    :plus_infinity => F64.infinity()
    :minus_infinity => -F64.infinity()
    :nan => F64.nan()
  }
}

// Returns the total of just this block. If it fits a window, that needs no row of limbs.
pub fn total_of_block(block: [F64], reads_ahead: Bool) -> F64 {
  require block.size <= max_block
  claim is_total_of(result, units_in_all(block, block.size), kind_of_all(block, block.size))

  // A column of land needs no window. Counting is faster than searching, in so few values.
  if block.first() == 0.0 and block.count(value => value != 0.0) == 0 {
    proof kind.zeros_keep_the_kind(block, 0, block.size)
    return 0.0
  }

  if window.subtotal(block, none, reads_ahead) is some(subtotal) {
    return rounding.nearest_to_subtotal(subtotal)
  }

  var tally = Tally.new()
  tally.add_each(block)
  tally.total()
}

// Whether this is the right total for values of this kind, whose finite ones have so many units.
pub spec fn is_total_of(total: F64, units: Int, sum_kind: Kind) -> Bool {
  if sum_kind == :finite {
    rounding.rounds_to(units, total.bits())
  } else {
    kind_of(total) == sum_kind
  }
}
