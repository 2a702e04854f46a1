// Adds up the true products of many pairs of doubles, as exact_sum.stet does for plain values.

part of exact_sum

// Two lists that were to be multiplied pair by pair had these lengths.
pub data UnequalLengths { left: Size, right: Size }

UnequalLengths is Shown {
  fn text(self) -> LogLine {
    "can't pair a list of {@left} values with a list of {@right}"
  }
}

// Whether a total is the true sum of the pairs' products, rounded as `WideAccumulator.total`
// describes. It's to `accumulate_products_by` what `is_sum_of` is to `accumulate_by`.
pub spec fn is_sum_of_products(total: F64, pairs: [(F64, F64)]) -> Bool {
  is_wide_total_of(total, Held.of_products(pairs))
}

// Returns the exact sum of each `left[i]` times `right[i]`, rounded once. It uses all cores.
pub fn sum_products(left: [F64], right: [F64]) -> F64 fails UnequalLengths {
  claim fails == (left.size != right.size)
  claim if succeeds { is_sum_of_products(result, paired(left, right)) }

  accumulate_products(left, right).total()
}

// Adds each `left[i]` times `right[i]` on all cores, and leaves the sum unrounded.
pub fn accumulate_products(left: [F64], right: [F64]) -> WideAccumulator fails UnequalLengths {
  claim fails == (left.size != right.size)
  claim if succeeds { result.held() == Held.of_products(paired(left, right)) }

  if left.size != right.size { fail UnequalLengths { left: left.size, right: right.size } }
  accumulate_products_by(left.size, at => (left[at], right[at]))
}

// Adds the product of `pair_at(i)` for each i in `0..count`, on all cores, without making a list.
pub fn accumulate_products_by(
  count: Size,
  pair_at: pure fn(Size) -> (F64, F64),
) -> WideAccumulator {
  spec pairs = listed_pairs(0, count, pair_at)
  claim result.held() == Held.of_products(pairs)

  prove every start in 0..=count, end in start..=count {
    identical(listed_pairs(start, end, pair_at), pairs[start..end])
  }

  sum_in_shares(count, shares_for(count), (start, end) => products_by(start, end, pair_at))
}

// A caller's function may allocate, so the claim that this doesn't is in proved.stet.
internal fn products_by(
  start: Size,
  end: Size,
  pair_at: pure fn(Size) -> (F64, F64),
) -> WideAccumulator {
  require start <= end
  spec pairs = listed_pairs(start, end, pair_at)
  claim result.held() == Held.of_products(pairs)

  var own = WideAccumulator.new()
  for at in start..end {
    // The prover can find these two steps, but callers would wait for it too.
    invariant own.held() == Held.of_products(pairs[..at - start])

    (a, b) = pair_at(at)
    own.add_product(a, b)
    proof held.one_more_pair(pairs, at - start)  // Each pass adds just the next pair.
  }

  own
}
