// Words for claims about what a run of values holds, however it's cut up. None of this is run.

import ./doubles { units_in_all, units_in_finite }
import ./kind { Kind, kind_by_the_rule, kind_of, kind_of_all, kind_of_sum }

// The exact sum of the finite values in units (see doubles.stet), and what the others make of it.
pub spec data Held { units: Int, kind: Kind }

pub spec fn Held.nothing() -> Held { Held { units: 0, kind: :finite } }

pub spec fn Held.of(value: F64) -> Held {
  Held { units: units_in_finite(value), kind: kind_of(value) }
}

pub spec fn Held.of_all(values: [F64]) -> Held {
  Held { units: values.sum(value => units_in_finite(value)), kind: kind_by_the_rule(values) }
}

// The true product, whose units are fine ones (see wide_accumulator.stet).
pub spec fn Held.of_product(a: F64, b: F64) -> Held {
  Held { units: units_in_finite(a) * units_in_finite(b), kind: kind.product_by_the_rule(a, b) }
}

pub spec fn Held.of_products(pairs: [(F64, F64)]) -> Held {
  Held {
    units: pairs.sum(pair => units_in_finite(pair.0) * units_in_finite(pair.1)),
    kind: kind.products_by_the_rule(pairs),
  }
}

pub spec fn Held.in_fine_units(self) -> Held {
  Held { units: @units * (1 << doubles.units_shift), kind: @kind }
}

pub spec fn Held.negated(self) -> Held {
  Held { units: -@units, kind: kind.kind_of_negation(@kind) }
}

pub spec fn Held.plus(self, other: Held) -> Held {
  Held { units: @units + other.units, kind: kind_of_sum(@kind, other.kind) }
}

// The values that a function gives from `start` to `end`. A claim that uses this says nothing if
// one of those calls would panic.
pub spec fn listed(start: Int, end: Int, value_at: pure fn(Size) -> F64) -> [F64] {
  require 0 <= start <= end <= 1 << 56
  claim result.size == end - start
  claim every at in 0..end - start { identical(result[at], tried(value_at, start + at) else 0.0) }

  range_list(start, end).map(at => tried(value_at, at) else 0.0)
}

// The same, for a function that gives pairs.
pub spec fn listed_pairs(
  start: Int,
  end: Int,
  pair_at: pure fn(Size) -> (F64, F64),
) -> [(F64, F64)] {
  require 0 <= start <= end <= 1 << 56
  claim result.size == end - start
  claim every at in 0..end - start {
    identical(result[at], tried(pair_at, start + at) else (0.0, 0.0))
  }

  range_list(start, end).map(at => tried(pair_at, at) else (0.0, 0.0))
}

pub spec fn paired(left: [F64], right: [F64]) -> [(F64, F64)] {
  require left.size == right.size

  range_list(0, left.size).map(at => (left[at], right[at]))
}

// Without this, the prover would want a caller's function to be safe at every index, even past the
// end of its list. To a proof, this is none if the call panics.
fn tried<T: Plain>(value_at: pure fn(Size) -> T, at: Size) -> T? { value_at(at) }

// What the values from `start` to `end` hold.
pub spec fn held_between(values: [F64], start: Int, end: Int) -> Held {
  if not 0 <= start < end <= values.size { return Held.nothing() }
  held_between(values, start, end - 1).plus(Held.of(values[end - 1]))
}

// What the values from `start` to `end` of each strip hold, where the strips lie end to end.
pub spec fn held_in_strips(values: [F64], strips: Int, length: Int, start: Int, end: Int) -> Held {
  if strips <= 0 { return Held.nothing() }

  first = (strips - 1) * length
  earlier = held_in_strips(values, strips - 1, length, start, end)
  earlier.plus(held_between(values, first + start, first + end))
}

pub proof fn lists_join(a: [F64], b: [F64]) {
  claim Held.of_all(a + b) == Held.of_all(a).plus(Held.of_all(b))
}

pub proof fn one_more_pair(pairs: [(F64, F64)], at: Int) {
  require 0 <= at < pairs.size
  claim Held.of_products(pairs[..at + 1])
    == Held.of_products(pairs[..at]).plus(Held.of_product(pairs[at].0, pairs[at].1))
}

// Adding values one at a time gives their sum, and follows the rule for infinities and NaN.
pub proof fn block_is_a_list(values: [F64], count: Int) {
  require 0 <= count <= values.size
  claim Held.of_all(values[..count])
    == Held { units: units_in_all(values, count), kind: kind_of_all(values, count) }

  if count > 0 { block_is_a_list(values, count - 1) }
}

pub proof fn run_is_a_list(values: [F64]) {
  claim held_between(values, 0, values.size) == Held.of_all(values)
}

pub proof fn runs_join(values: [F64], start: Int, middle: Int, end: Int) {
  require 0 <= start <= middle <= end <= values.size
  claim held_between(values, start, end)
    == held_between(values, start, middle).plus(held_between(values, middle, end))

  if end > middle { runs_join(values, start, middle, end - 1) }
}

// A run holds the same wherever it's copied to.
pub proof fn copies_agree(copied: [F64], to: Int, values: [F64], from: Int, count: Int) {
  require 0 <= to <= to + count <= copied.size, 0 <= from <= from + count <= values.size
  require every at in to..to + count { identical(copied[at], values[from + at - to]) }
  claim held_between(copied, to, to + count) == held_between(values, from, from + count)

  if count > 0 { copies_agree(copied, to, values, from, count - 1) }
}

// A block that's copied from a run holds what the run does.
pub proof fn block_is_a_run(block: [F64], values: [F64], from: Int) {
  require 0 <= from <= from + block.size <= values.size
  require every at in 0..block.size { identical(block[at], values[from + at]) }
  claim held_between(values, from, from + block.size) == Held.of_all(block)

  if block.size > 0 {
    last = block.size - 1
    block_is_a_run(block[..last], values, from)
  }
}

pub proof fn pieces_join(values: [F64], strips: Int, length: Int, middle: Int, end: Int) {
  require strips >= 0, strips * length <= values.size, 0 <= middle <= end <= length
  claim held_in_strips(values, strips, length, 0, end)
    == held_in_strips(values, strips, length, 0, middle)
      .plus(held_in_strips(values, strips, length, middle, end))

  if strips > 0 {
    first = (strips - 1) * length
    pieces_join(values, strips - 1, length, middle, end)
    runs_join(values, first, first + middle, first + end)
  }
}

// Whole strips have each value once, with no gap and no overlap.
pub proof fn strips_cover(values: [F64], strips: Int, length: Int) {
  require strips >= 0, length >= 0, strips * length <= values.size
  claim held_in_strips(values, strips, length, 0, 0) == Held.nothing()
  claim held_in_strips(values, strips, length, 0, length)
    == held_between(values, 0, strips * length)

  if strips > 0 {
    strips_cover(values, strips - 1, length)
    runs_join(values, 0, (strips - 1) * length, strips * length)
  }
}
