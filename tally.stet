// An exact sum in limbs, and each way of adding values to it on one thread.

part proofs/tally

import ./bins { Bins }
import ./doubles
import ./held { Held, held_between, held_in_strips, listed }
import ./kind { Kind, kind_of, kind_of_negation, kind_of_sum }
import ./limbs { PlainLimbs }
import ./rounding
import ./window { Base, max_block }

// A shorter run uses neither strips nor bins, which take longer to clear and read than they'd save.
pub const min_long_run = 4096

// After this many values have gone through bins, a window gets another try.
pub const max_binned_run = 1 << 17

// How many values ahead to ask for memory. The processor's own guess stops at the end of each page.
const prefetch_distance = 512

// One core gets memory faster from several places at once than from one. So a long run is cut into
// strips, and each step takes a short piece from every strip. These sizes were found by timing.
const list_strips = 2
const list_piece = 128
const computed_strips = 8
const computed_piece = 16
const computed_block = computed_strips * computed_piece

pub type Tally {
  // The sum of the finite values.
  pub readonly units: PlainLimbs,
  pub readonly kind: Kind,
  // Until something has been added, a total needn't look at the limbs.
  pub readonly is_used: Bool = false,
  // Where the last block's window was, if it fitted one.
  last_base: Base? = none,
}
  claim @is_used or (@units.value() == 0 and @kind == :finite)

pub spec fn Tally.held(self) -> Held { Held { units: @units.value(), kind: @kind } }

pub inline fn Tally.new() -> Tally {
  claim result.held() == Held.nothing()

  Tally { units: PlainLimbs.zero(), kind: :finite }
}

pub fn Tally.add(edit self, value: F64) {
  claim @held() == (old self).held().plus(Held.of(value))
  claim @is_used
  claim never allocates
  claim never panics except [limbs.out_of_range]

  @is_used = true
  head = doubles.head_of(value)
  if not doubles.is_finite(head) {
    @kind = kind_of_sum(@kind, kind_of(value))
    return
  }

  @units.add(doubles.signed_significand_of(value), doubles.position_of(head))
}

pub fn Tally.add_all(edit self, values: [F64]) {
  claim @held() == (old self).held().plus(Held.of_all(values))
  claim never allocates
  claim never panics except [limbs.out_of_range]

  proof held.run_is_a_list(values)
  length = strip_length(values.size, list_strips, list_piece)
  @add_list_strips(values, length)
  for first in list_strips * length..values.size by max_block {
    invariant @held() == (old self).held().plus(held_between(values, 0, first))

    end = min(first + max_block, values.size)
    _ = @add_run(values, first, end)
    proof held.runs_join(values, 0, first, end)
  }
}

// Adds strips that lie end to end. Where they keep missing windows, they go through bins for a
// while.
inline fn Tally.add_list_strips(edit self, values: [F64], length: Size) {
  require list_strips * length <= values.size, length % list_piece == 0
  claim @held() == (old self).held().plus(held_between(values, 0, list_strips * length))

  spec cut = values[..list_strips * length]
  proof held.strips_cover(cut, list_strips, length)
  var done: Size = 0, misses = Misses {}
  while done < length {
    invariant done <= length and done % list_piece == 0
    invariant @held() == (old self).held().plus(held_in_strips(cut, list_strips, length, 0, done))

    fitted = @add_list_pieces(values[..list_strips * length], length, done)
    proof held.pieces_join(cut, list_strips, length, done, done + list_piece)
    done += list_piece
    if misses.binned_end(fitted, list_strips, length, done) is some(end) {
      @add_binned(list_strips, length, done, end, at => read_ahead(values, at))
      proof held.pieces_join(cut, list_strips, length, done, end)
      done = end
    }
  }
}

// Adds the next piece of each strip, and returns whether they all fitted windows.
inline fn Tally.add_list_pieces(edit self, values: [F64], length: Size, done: Size) -> Bool {
  require list_strips * length <= values.size, done + list_piece <= length
  spec end = done + list_piece
  claim @held() == (old self).held().plus(held_in_strips(values, list_strips, length, done, end))

  var fitted = true
  for strip in 0..list_strips {
    first = strip * length + done
    if not @add_run(values, first, first + list_piece) { fitted = false }
  }

  fitted
}

inline fn Tally.add_run(edit self, values: [F64], start: Size, end: Size) -> Bool {
  require start <= end <= values.size, end - start <= max_block
  claim @held() == (old self).held().plus(held_between(values, start, end))

  proof held.block_is_a_run(values[start..end], values, start)
  @add_block(values[start..end], true)
}

inline fn read_ahead(values: [F64], at: Size) -> F64 {
  values.prefetch(at + prefetch_distance)
  values[at]
}

pub inline fn Tally.add_computed(edit self, count: Size, value_at: pure fn(Size) -> F64) {
  spec values = listed(0, count, value_at)
  claim @held() == (old self).held().plus(Held.of_all(values))

  proof held.run_is_a_list(values)
  var block = [0.0; computed_block]
  length = strip_length(count, computed_strips, computed_piece)
  @add_computed_strips(edit block, length, value_at)
  proof held.copies_agree(
    listed(0, computed_strips * length, value_at),
    0,
    values,
    0,
    computed_strips * length,
  )
  for first in computed_strips * length..count by computed_block {
    invariant @held() == (old self).held().plus(held_between(values, 0, first))

    size = min(count - first, computed_block)
    for k in 0..size {
      invariant identical(block[..k], values[first..first + k])

      block[k] = value_at(first + k)
    }

    _ = @add_block(block[..size], false)
    proof held.block_is_a_run(values[first..first + size], values, first)
    proof held.runs_join(values, 0, first, first + size)
  }
}

// Does what `add_list_strips` does, but first gathers the next piece of every strip into one block.
// A list has a loop of its own so that its values are added where they lie, with no copy.
inline fn Tally.add_computed_strips(
  edit self,
  edit block: [F64; computed_block],
  length: Size,
  value_at: pure fn(Size) -> F64,
) {
  require computed_strips * length <= 1 << 56, length % computed_piece == 0
  spec values = listed(0, computed_strips * length, value_at)
  claim @held() == (old self).held().plus(held_between(values, 0, values.size))

  proof held.strips_cover(values, computed_strips, length)
  var done: Size = 0, misses = Misses {}
  while done < length {
    invariant done <= length and done % computed_piece == 0
    invariant @held()
      == (old self).held().plus(held_in_strips(values, computed_strips, length, 0, done))

    gather(edit block, length, done, value_at)
    fitted = @add_block(block, false)
    proof held.run_is_a_list(block)
    proof held.pieces_join(values, computed_strips, length, done, done + computed_piece)
    done += computed_piece
    if misses.binned_end(fitted, computed_strips, length, done) is some(end) {
      @add_binned(computed_strips, length, done, end, value_at)
      proof held.pieces_join(values, computed_strips, length, done, end)
      done = end
    }
  }
}

inline fn gather(
  edit block: [F64; computed_block],
  length: Size,
  done: Size,
  value_at: pure fn(Size) -> F64,
) {
  require computed_strips * length <= 1 << 56, done + computed_piece <= length
  spec values = listed(0, computed_strips * length, value_at)
  claim held_between(block, 0, computed_block)
    == held_in_strips(values, computed_strips, length, done, done + computed_piece)

  for strip in 0..computed_strips {
    // The earlier strips' pieces are in place.
    invariant has_pieces(block, strip * computed_piece, values, length, done)

    for k in 0..computed_piece {
      block[strip * computed_piece + k] = value_at(strip * length + done + k)
    }
  }

  proof pieces_make_a_block(block, computed_strips, values, length, done)
}

// A strip is a whole number of pieces. A short run isn't cut into strips at all.
inline fn strip_length(count: Size, strips: Size, piece: Size) -> Size {
  if count < min_long_run { 0 } else { count / (strips * piece) * piece }
}

// Decides when a long run turns to bins, which is once two steps in a row have missed windows.
type Misses { last_fitted: Bool = true }

// Notes whether a step fitted windows. Returns how far along each strip to use bins, or none if
// it's too soon for them, or too few values are left.
inline fn Misses.binned_end(
  edit self,
  fitted: Bool,
  strips: Size,
  length: Size,
  done: Size,
) -> Size? {
  keeps_missing = not fitted and not @last_fitted
  @last_fitted = fitted
  if not keeps_missing or (length - done) * strips < min_long_run { return none }
  min(done + max_binned_run / strips, length)
}

// Returns whether the values fitted a window. They're added either way.
pub fn Tally.add_block(edit self, block: [F64], reads_ahead: Bool) -> Bool {
  require block.size <= max_block
  claim @held() == (old self).held().plus(Held.of_all(block))

  proof held.block_is_a_list(block, block.size)
  subtotal = window.subtotal(block, @last_base, reads_ahead) else {
    @last_base = none
    @add_each(block)
    return false
  }

  @is_used = true
  @last_base = subtotal.base
  @units.add_i128(subtotal.scaled, subtotal.base)
  true
}

fn Tally.add_each(edit self, values: [F64]) {
  claim @held() == (old self).held().plus(Held.of_all(values))

  for value in values { @add(value) }
}

// Adds the values from `start` to `end` of each strip.
fn Tally.add_binned(
  edit self,
  strips: Size,
  length: Size,
  start: Size,
  end: Size,
  value_at: pure fn(Size) -> F64,
) {
  require start <= end <= length, (end - start) % 2 == 0, strips * length <= 1 << 56
  spec values = listed(0, strips * length, value_at)
  claim @held() == (old self).held().plus(held_in_strips(values, strips, length, start, end))

  @is_used = true

  // Neighbors often share an exponent. With a set of bins each, they needn't wait for each other.
  var even = Bins.new(), odd = Bins.new()
  for strip in 0..strips {
    invariant @is_used
    invariant @held_with(even, odd)
      == (old self).held().plus(held_in_strips(values, strip, length, start, end))

    spec before = @held_with(even, odd)
    spec first = strip * length + start
    for pair in 0..(end - start) / 2 {
      invariant @held_with(even, odd) == before.plus(held_between(values, first, first + 2 * pair))

      at = strip * length + start + 2 * pair
      @add_through(edit even, value_at(at))
      @add_through(edit odd, value_at(at + 1))
    }
  }

  bins.add_both(even, odd, edit @units)
}

spec fn Tally.held_with(self, even: Bins, odd: Bins) -> Held {
  @held().plus(even.held()).plus(odd.held())
}

inline fn Tally.add_through(edit self, edit through: Bins, value: F64) {
  require @is_used
  claim @held().plus(through.held())
    == (old self).held().plus((old through).held()).plus(Held.of(value))
  claim @is_used

  if not through.try_add(value) {
    through.pour(doubles.head_of(value), edit @units)
    @add(value)
  }
}

pub fn Tally.merge(edit self, other: Tally) {
  claim @held() == (old self).held().plus(other.held())
  claim never allocates
  claim never panics except [limbs.out_of_range]

  @is_used = true
  @units.merge(other.units)
  @kind = kind_of_sum(@kind, other.kind)
}

pub fn Tally.subtract(edit self, other: Tally) {
  claim @held() == (old self).held().plus(other.held().negated())
  claim never allocates
  claim never panics except [limbs.out_of_range]

  var negated = Tally { units: other.units, kind: kind_of_negation(other.kind), is_used: true }
  negated.units.negate()
  @merge(negated)
}

pub fn Tally.total(self) -> F64 {
  claim is_total_of(result, @held())
  claim never allocates
  claim never panics except [limbs.out_of_range]

  if @kind == :finite { rounding.nearest_double(@units) } else { kind.value_of(@kind) }
}

// Returns the total of just this block. If it fits a window, that needs no row of limbs.
pub fn total_of_block(block: [F64], reads_ahead: Bool) -> F64 {
  require block.size <= max_block
  claim is_total_of(result, Held.of_all(block))

  proof held.block_is_a_list(block, block.size)

  // A column of land needs no window. Counting is faster than searching, in so few values.
  if block.first() == 0.0 and block.count(value => value != 0.0) == 0 {
    proof kind.zeros_keep_the_kind(block, 0, block.size)  // Zeros of either sign are finite.
    return 0.0
  }

  if window.subtotal(block, none, reads_ahead) is some(subtotal) {
    return rounding.nearest_to_subtotal(subtotal)
  }

  var tally = Tally.new()
  tally.add_each(block)
  tally.total()
}

// Whether this is the right total for what a sum holds.
pub spec fn is_total_of(total: F64, exact: Held) -> Bool {
  if exact.kind == :finite {
    rounding.rounds_to(exact.units, total.bits())
  } else {
    kind_of(total) == exact.kind and (exact.kind != :nan or total.bits() == F64.nan().bits())
  }
}

// That leaves no choice, so equal sums have equal bits.
pub proof fn only_one_total_is_right(a: F64, b: F64, exact: Held) {
  require is_total_of(a, exact), is_total_of(b, exact)
  claim a.bits() == b.bits()

  if exact.kind == :finite {
    rounding.only_one_double_is_right(exact.units, a.bits(), b.bits())
  }
}
