// Why the shares have each value or pair once.

part of exact_sum

// Whether `sum_between` gives the sum of each share of these terms, wherever it returns.
spec fn sums_each_share<Sum: ShareSum>(
  sum_between: pure fn(Size, Size) -> Sum,
  terms: [Sum.Term],
  shares: Shares,
) -> Bool {
  size = terms.size.ceil_div(shares)
  every share in 0..shares {
    (start, end) = (min(share * size, terms.size), min((share + 1) * size, terms.size))
    if tried_between(sum_between, start, end) is some(own) {
      own.held() == Sum.held_by(terms[start..end])
    }
  }
}

// To a proof, this is none if the call panics, as with `tried` in held.stet.
fn tried_between<Sum: ShareSum>(
  sum_between: pure fn(Size, Size) -> Sum,
  start: Size,
  end: Size,
) -> Sum? {
  sum_between(start, end)
}

// What the first `count` sums hold between them.
spec fn held_by_all<Sum: ShareSum>(filled: [Sum], count: Int) -> Held {
  if not 1 <= count <= filled.size { return Held.nothing() }
  held_by_all(filled, count - 1).plus(filled[count - 1].held())
}

spec fn share_of<T: Exact>(terms: [T], share: Int, size: Int) -> [T] {
  require share >= 0, size >= 0

  terms[min(share * size, terms.size)..min((share + 1) * size, terms.size)]
}

proof fn terms_join<Sum: ShareSum>(a: [Sum.Term], b: [Sum.Term]) {
  claim Sum.held_by(a + b) == Sum.held_by(a).plus(Sum.held_by(b))
}

proof fn shares_cover<Sum: ShareSum>(filled: [Sum], shares: Int, size: Int, terms: [Sum.Term]) {
  require 0 <= shares <= filled.size, size >= 0
  require every share in 0..shares {
    filled[share].held() == Sum.held_by(share_of(terms, share, size))
  }

  claim held_by_all(filled, shares) == Sum.held_by(terms[..min(shares * size, terms.size)])

  if shares > 0 {
    shares_cover(filled, shares - 1, size, terms)

    // The last share starts just where the earlier ones end.
    terms_join<Sum>(
      terms[..min((shares - 1) * size, terms.size)],
      share_of(terms, shares - 1, size),
    )
  }
}
