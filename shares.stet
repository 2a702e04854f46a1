// Shares a long run of values or pairs among threads, and merges their sums.

part of exact_sum

// A thread takes at least this many values at a time, so that emptying its bins costs little.
const min_share = 1 << 17

// This keeps a large machine busy, and bounds the memory for accumulators that wait to be merged.
const max_shares = 512

type Shares = Int where 1 <= it <= max_shares

fn shares_for(count: Size) -> Shares { (count / min_share).clamp(1, max_shares) }

// Where a share starts, which is also where the one before it ends.
inline fn start_of(share: Size, size: Size, count: Size) -> Size { min(share * size, count) }

// The sum of one share, whose terms are values or pairs. As with `ExactSum` (either_sum.stet), the
// limbs are left to functions that aren't generic, so that callers can be released.
trait ShareSum: Plain {
  type Term: Plain
  spec held(self) -> Held
  spec held_by(terms: [Self.Term]) -> Held
  empty() -> Self uses nothing
  absorb(edit self, other: Self) uses nothing
}

Tally is ShareSum {
  Term = F64
  spec fn held(self) -> Held { Tally.held(self) }
  spec fn held_by(terms: [F64]) -> Held { Held.of_all(terms) }
  fn empty() -> Tally { Tally.new() }
  fn absorb(edit self, other: Tally) { @merge(other) }
}

WideAccumulator is ShareSum {
  Term = (F64, F64)
  spec fn held(self) -> Held { WideAccumulator.held(self) }
  spec fn held_by(terms: [(F64, F64)]) -> Held { Held.of_products(terms) }
  fn empty() -> WideAccumulator { WideAccumulator.new() }
  fn absorb(edit self, other: WideAccumulator) { @merge_wide(other) }
}

// Cuts `0..count` into shares, and returns the merged sum of `sum_between(start, end)` for each.
// A single share stays on this thread, and allocates nothing.
inline fn sum_in_shares<Sum: ShareSum>(
  count: Size,
  shares: Shares,
  sum_between: pure fn(Size, Size) -> Sum,
) -> Sum {
  // The terms are `ProofOnly` because a count can be larger than any real list.
  claim every terms: ProofOnly<List<Sum.Term>> {
    if terms.size == count and sums_each_share(sum_between, terms, shares) {
      result.held() == Sum.held_by(terms)
    }
  }

  if shares == 1 { return sum_between(0, count) }

  size = count.ceil_div(shares)
  filled = parallel.filled_by(shares, share => {
    sum_between(start_of(share, size, count), start_of(share + 1, size, count))
  })

  prove shares * size >= count  // The last share reaches the end.
  prove every terms: ProofOnly<List<Sum.Term>> {
    if terms.size == count and sums_each_share(sum_between, terms, shares) {
      held_by_all(filled, shares) == Sum.held_by(terms)
    }
  } by {
    // The prover can find this step, but callers would wait for it too.
    prove every share in 0..shares {
      filled[share].held() == Sum.held_by(share_of(terms, share, size))
    }

    shares_cover(filled, shares, size, terms)
  }

  merged(filled)
}

fn merged<Sum: ShareSum>(filled: [Sum]) -> Sum {
  claim result.held() == held_by_all(filled, filled.size)

  var whole = Sum.empty()
  for own in filled { whole.absorb(own) }
  whole
}
