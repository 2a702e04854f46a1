// Why the shares have each value once.

part of exact_sum

// What the first `count` tallies hold between them.
spec fn held_by_all(filled: [Tally], count: Int) -> Held {
  if not 1 <= count <= filled.size { return Held.nothing() }
  held_by_all(filled, count - 1).plus(filled[count - 1].held())
}

spec fn share_of<T: Exact>(values: [T], share: Int, size: Int) -> [T] {
  require share >= 0, size >= 0

  values[min(share * size, values.size)..min((share + 1) * size, values.size)]
}

proof fn shares_cover(filled: [Tally], shares: Int, size: Int, values: [F64]) {
  require 0 <= shares <= filled.size, size >= 0
  require every share in 0..shares {
    filled[share].held() == Held.of_all(share_of(values, share, size))
  }

  claim held_by_all(filled, shares) == Held.of_all(values[..min(shares * size, values.size)])

  if shares > 0 {
    shares_cover(filled, shares - 1, size, values)

    // The last share starts just where the earlier ones end.
    held.lists_join(
      values[..min((shares - 1) * size, values.size)],
      share_of(values, shares - 1, size),
    )
  }
}

spec fn products_in_all(filled: [WideAccumulator], count: Int) -> Held {
  if not 1 <= count <= filled.size { return Held.nothing() }
  products_in_all(filled, count - 1).plus(filled[count - 1].held())
}

proof fn shares_cover_pairs(
  filled: [WideAccumulator],
  shares: Int,
  size: Int,
  pairs: [(F64, F64)],
) {
  require 0 <= shares <= filled.size, size >= 0
  require every share in 0..shares {
    filled[share].held() == Held.of_products(share_of(pairs, share, size))
  }

  claim products_in_all(filled, shares) == Held.of_products(pairs[..min(shares * size, pairs.size)])

  if shares > 0 {
    shares_cover_pairs(filled, shares - 1, size, pairs)

    // The last share starts just where the earlier ones end.
    held.pairs_join(
      pairs[..min((shares - 1) * size, pairs.size)],
      share_of(pairs, shares - 1, size),
    )
  }
}
