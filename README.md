# exact_sum

Adds doubles exactly and rounds once. The total is the true sum, rounded to the nearest double with
ties to even, so it has the same bits for any order or number of threads.

Add it to a program with `stet add PATH/TO/THIS/FOLDER ocean/exact_sum`, and then:

```stet
import ocean/exact_sum { Accumulator }

fn main() {
  // This prints 1, where a plain loop gives 0. A long list is shared among all cores.
  Console.print("{exact_sum.sum([1e100, 1.0, -1e100])}")

  // Or give each thread or region its own accumulator, and merge them at the end.
  var north = Accumulator.new(), south = Accumulator.new()
  north.add_all([1e25, 7.0])
  south.add(3e24)
  north.merge(south)

  // Subtract before you round, to see a leak that's too small to show in either total.
  var change = exact_sum.accumulate([3e24, 6.75, 1e25])
  change.subtract(north)
  Console.print("{change.total()}")  // This prints -0.25.
}
```

| Call | What it does |
|-|-|
| `sum(values)` | Returns the rounded total of a list, using all cores. |
| `accumulate(values)` | Does the same, but returns an `Accumulator`, which isn't rounded yet. |
| `accumulate_by(count, i => …)` | Does that for values that you compute, with no list. |
| `Accumulator.new()` | Returns an empty accumulator: a plain value of about 1.2 KB. |
| `.add(value)`, `.add_all(values)` | Adds on this thread. `add_all` is faster, if you have a list. |
| `.merge(other)`, `.subtract(other)` | Adds or takes away another accumulator, exactly. |
| `.total()` | Rounds the sum so far. You can go on adding afterward. |

Only the adding is exact. A product such as `volume * temperature` is rounded before it gets here.

## Infinities, NaN and zero
1. If any value is NaN, or there are infinities of both signs, the total is NaN.
2. Otherwise, if there's an infinity, the total is that infinity.
3. Otherwise the true sum is rounded. It's infinite only if the whole sum is too large for a double,
   whatever it passed through on the way. A sum of zero is +0.

So leave out land cells that are marked with NaN, or give 0 for them in `accumulate_by`.

## The demo
It sums the heat in a hundred million made-up cells (800 MB), shows how plain totals change with the
thread count, and finds a leak of a quarter of a joule. Pass a number for fewer cells.

    stet build demo/main.stet -o tmp/demo && tmp/demo

## Speed
bench/main.stet totals the heat and the fluxes of a quarter-degree ocean model, which has 1,440 by
1,080 by 75 cells. It needs 2.8 GB, all of it for the model's fields.

    stet build bench/main.stet -o tmp/bench && tmp/bench

On four cores of a Xeon with AVX-512, a pass over those 117 million cells takes about:

| How they're added | Time |
|-|-|
| `sum` of the whole list | 24 ms |
| `accumulate_by` of a volume times a temperature | 50 ms |
| Your own threads, with `add_all` for each row | 25 ms |
| Your own threads, with `add` for each cell | 70 ms |
| A total for each column, by `sum`, if its cells are together | 35 ms |
| The same by `accumulate_by` or `add`, if its cells are a level apart | 75 ms |
| The same with an accumulator for each column of a row, a level at a time | 170 ms |

The first three are about as fast as that machine can read memory. With only AVX2, each takes 20 to
35 ms longer.

Those times are for values that are zero or within 16 powers of ten of the largest one near them. On
one core, any others take about 2 ns each in a long run. In rows of 80 or more they take 3 to 5 ns
by `add_all` or `add`, and up to 7 ns by `accumulate_by`. That's only slower, and never less exact.
bench/unusual.stet times those, and tiny sums.

## How it works
Every finite double is a whole multiple of 2^-1074. An accumulator holds that whole number in 67
limbs, which are 32 bits apart but 64 bits wide. Carries are settled after 2,047 additions
(limbs.stet). Values reach the limbs in one of three ways (tally.stet):
- **Through a window,** usually. It's a pair of limbs in vector registers, placed just under a block's
  largest value. Eight significands at a time are shifted and added to it, and the block's sum then
  goes into the row (window.stet). A short sum is rounded straight from its window.
- **One at a time,** if a block doesn't fit a window. Each is shifted and added to two limbs.
- **Through bins,** if a long run keeps missing. Significands that would get the same shift are first
  added together, in 64 KB of stack (bins.stet).

The values that you give to `add` wait in the accumulator until there's a block of 80.

The limbs have room for 2^75 times the largest double. Only merging a sum with its own copy over and
over can pass that. It's checked whenever carries are settled, and a sum that's too large panics.

## What's proved
- `add`, `merge` and `subtract` change what an accumulator holds by exactly the right amount, for
  every finite double, subnormals included. That covers the waiting values, and the windows that
  they go through.
- If all values were finite, `total` is the nearest double to what it holds, with ties to even. Only
  one bit pattern fits that rule, so the order of those calls can't change it.
- Infinities and NaN combine the same way in any order or grouping, and finite values never hide one.
- No bin, and no limb of the row, overflows. A window's lower limb wraps by design, and the block's
  sum is still exact.
- `add`, `add_all`, `merge`, `subtract` and `total` can only panic at the check above, and the
  compiler checks that they never allocate.

## What's only tested
- That `add_all`, `sum`, `accumulate` and `accumulate_by` add each value once, and that bins lose
  nothing. They're compared bit for bit with adding one value at a time to the limbs, and with a
  model that uses big integers.
- That infinities and NaN combine as the three rules say, and where the size check starts to panic.
- That ordinary values fit a window, and so take the fast way.
- Real threads and vectors, and speed: a script runs the demo at full size on 1, 2, 3, 4 and 7
  threads, and without AVX-512. It expects the total that Python's `math.fsum` gives, within two
  seconds. Another runs every call in those two builds, on values that go through windows, through
  bins and one at a time. It compares every bit that's held with Python's integers.
- The speed of values that fit no window: a script expects two seconds at most for a hundred million
  on one core, and that rows which are just long enough for bins don't take much longer than others.
