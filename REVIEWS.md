# Reviews

## 2027-01-06, at df24a0d
One bug, which stops callers from shipping. I found no wrong answer.

### Bug: a program that merges or subtracts sums of products can't be released
**Input.** Make a program with `stet new caller tool empty`, and add the package as README.md says.
Put this in src/main.stet, and run `stet release`:

```stet
import ocean/exact_sum

fn main() {
  var a = exact_sum.accumulate_products([2.0], [3.0])
  a.merge(exact_sum.accumulate_products([1.0], [1.0]))
  Console.print("{a.total()}")
}
```

**Right answer.** It writes out/main, which prints 7. SPEC.md asks for a package that other programs
import, and a release is how they ship. Every budget of products needs a merge or a subtraction.

**What it did.** Nothing was built:

    deps/ocean.exact_sum/limbs.stet:106:26: error: unproved: This arithmetic may overflow, and
    `must only panic explicitly` covers it. This is in package `ocean/exact_sum`. Its author needs
    to fix it. Also at 154:12, 162:3.

- It fails with `subtract` too, of either kind of sum, and then also names 114:37.
- Two of README.md's four examples fail in that way, copied unchanged: "Products and means" and
  "Multiplying a sum by a constant". The other two are released.
- The caller gets no earlier warning. `stet run`, `stet build`, `stet prove --thorough` and
  `stet prove deps` all pass on the second of those, and the release still fails afterward.
  slow/as_a_caller.sh passes too.
- Small programs were released that use `sum`, `sum_products`, `accumulate_by`, `sign`,
  `divided_by`, `multiplied_by`, `add`, `add_all`, `add_product`, or an `Accumulator`'s `merge` or
  `subtract`.

### For the owner to decide
README.md or NOTES.md allows each of these, and none gives a wrong answer.
- **A sum of ordinary size can be refused as `:too_fine`.** A sum of 4e15 × 12.3 that's multiplied
  by 0.99 at each time step is refused at step 41, while it totals 3.3e16. One tiny cell can do it
  at once: 2 × 2 plus 1e-300 × 1e-300 can't be multiplied by 0.1. A model with a decay factor, or
  with squares of a tracer that has nearly died out, could meet this in the middle of a run. It's
  the open question in NOTES.md.
- **Just past the room, calls differ.** A sum of 2^2137 + 1 is held, and can be multiplied by 1, but
  times -1 it's `:too_large`. A multiple that fills the room panics when it's merged with itself. No
  physical sum comes near.

### What I tried
All of it ran in separate programs that import the package.
- About 260,000 calls in random order, compared with Python's integers after each one: totals, signs,
  quotients of either kind by either, and refusals. They had built ties, subnormals, the largest
  doubles, both zeros, infinities, odd NaNs, sums merged with and subtracted from themselves,
  repeated multiples, unequal lists, and lengths around 8, 80, 1,024, 4,096 and 2^18. Each run drew
  its number of threads from 1, 2, 3, 7 and 64. All agreed.
- 2^33 + 1 of the largest double, 2^32 + 1 of the largest negative product, and `accumulate` inside
  a caller's own parallel loop. All were right.
- Times. A hundred million values took 1.1 s at most, one at a time or in rows of 1 to 4,096, in
  either kind of sum. A million multiples or quotients took under 0.8 s, at each sign and size tried.
- README.md's examples, which print what they say, and the demo with 1, 2 and a hundred million
  cells and with bad arguments.

## 2027-01-07, at d19a285
This looked where the review above didn't. I found no new bug, and no wrong answer.

### The bug above is still there
Its program fails to be released with the same error. Whoever fixes it should also know that:
- It stops `stet release` with `--thorough`, `--js` or `--lib c` too, and stops a caller that merges
  a plain sum into a `WideAccumulator`.
- The package's own `stet release` and `stet publish` pass, and so do releases of the demo and the
  benchmark. So none of those would show whether it's fixed.
- It seems to be only a `WideAccumulator`'s `merge` and `subtract`. I released 48 callers that use
  the other calls: each alone, all together, and in random sets.

### For the owner to decide
Neither breaks a rule in SPEC.md, README.md or NOTES.md.
- **An unrounded sum can't be saved or sent.** A record with an `Accumulator` in it is refused as
  JSON, and no call gives either kind's bits. A model that restarts from a checkpoint, or runs on
  several machines, would likely save `total()`, and so bring rounding back into its budget.
- **Each caller has to prove the package's claims again.** `stet publish` passes, but warns
  (`not-assumed`) that importers can't assume them. With no cache, a caller with one `is_sum_of`
  claim took about a minute to release.

### What I tried
- Other builds of a caller: `--dev`, `--debug`, `--min`, Wasm and JavaScript. On the inputs of
  test/every_call.py and test/every_product.py, all agreed with Python's integers. Builds for ARM, a
  Mac and Windows couldn't be made here, so they're untried.
- A C host that calls the package through a wrapper, with subnormals flushed to zero and in each
  rounding mode. Totals, quotients and multiples kept their bits, and a NaN was the standard one.
- Sums in constants, a Map, a `Frozen`, `parallel.fold` and `parallel.reduce`, one that three tasks
  merge into, and 64 tasks that each sum a long list. A caller's function that panics, or runs out of
  its CPU limit, stops that call, and the next one is right.
- Callers' own claims, with a land mask, records, a repeated area and a list of wet cells. Seven true
  ones were proved, and three false ones were refused.
- 90,000 quotients built on a tie or 2^-2148 off it, with divisors that span most of the row, and
  200,000 runs of eight constants near 1e-40 and 1e40. All were right, and none was refused.
- Times for 2^27 cells on one core, in 17 patterns and by 8 ways of adding. They had land marked by
  NaN, 1e20 or 9.97e36, subnormals, random bits and blocks that keep missing their window. Most took
  under 2 s. The slowest, at 3.5 s, was products with half of the cells NaN at random.
