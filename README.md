# exact_sum

Adds doubles and their products exactly, and rounds once. The total is the true sum, rounded to the
nearest double with ties to even, so it has the same bits for any order or number of threads.

Add it to a program with `stet add PATH/TO/THIS/FOLDER ocean/exact_sum`, and then:

```stet
import ocean/exact_sum { Accumulator }

fn main() {
  // This prints 1, where a plain loop gives 0. A long list is shared among all cores.
  Console.print("{exact_sum.sum([1e100, 1.0, -1e100])}")

  // Or give each thread or region its own accumulator, and merge them at the end.
  var north = Accumulator.new(), south = Accumulator.new()
  north.add_all([1e25, 7.0])
  south.add(3e24)
  north.merge(south)

  // Subtract before you round, to see a leak that's too small to show in either total.
  var change = exact_sum.accumulate([3e24, 6.75, 1e25])
  change.subtract(north)
  Console.print("{change.total()}")  // This prints -0.25.
}
```

| Call | What it does |
|-|-|
| `sum(values)` | Returns the rounded total of a list, using all cores. |
| `accumulate(values)` | Does the same, but returns an `Accumulator`, which isn't rounded yet. |
| `accumulate_by(count, i => …)` | Does that for values that you compute, with no list. |
| `Accumulator.new()` | Returns an empty accumulator: a plain value of about 1.2 KB. |
| `.add(value)`, `.add_all(values)` | Adds on this thread. `add_all` is faster, if you have a list. |
| `.merge(other)`, `.subtract(other)` | Adds or takes away another accumulator, exactly. |
| `.total()` | Rounds the sum so far. You can go on adding afterward. |
| `.sign()` | Says whether the unrounded sum is `:negative`, `:zero`, `:positive` or `:nan`. |
| `.divided_by(other)` | Returns the true quotient of two unrounded sums, rounded once. |

## Products and means
If you write `capacity * temperature`, it's rounded before it gets here. Give the two factors
instead, and their true product is added, however large or small it is. Such a sum is held in a
`WideAccumulator`, which takes plain values too.

```stet
import ocean/exact_sum

fn main() {
  // Two cells, and then the same water with the first cell cut into two layers.
  before = exact_sum.accumulate_products([4e15, 3e15], [12.3, 4.7])
  capacities = [1e15, 3e15, 3e15]
  after = exact_sum.accumulate_products(capacities, [12.3, 12.3, 4.7])

  // The budget sets the change in heat, which is made of products, against plain fluxes.
  var budget = copy after
  budget.subtract(before)
  budget.subtract(exact_sum.accumulate([1e18, -1e18]))
  Console.print("{budget.sign()}")  // This prints zero.
  budget.add(-0.25)
  Console.print("{budget.total()}")  // This prints -0.25.

  // The mean temperature is the heat divided by the capacity.
  mean = after.divided_by(exact_sum.accumulate(capacities))
  Console.print("{mean}")  // This prints 9.042857142857143.
}
```

| Call | What it does |
|-|-|
| `sum_products(left, right)` | Returns the rounded total of two lists' products, using all cores. |
| `accumulate_products(left, right)` | Does the same, but returns an unrounded `WideAccumulator`. |
| `accumulate_products_by(count, i => (…, …))` | Does that for pairs that you compute. |
| `WideAccumulator.new()` | Returns an empty one: a plain value of about 1.1 KB. |
| `.add_product(a, b)`, `.add_products(left, right)` | Adds products on this thread. |

A `WideAccumulator` has all of an `Accumulator`'s methods too. Its `merge` and `subtract` take
either kind, and either kind can be divided by either. An `Accumulator` has no room for products, so
to combine the two kinds, merge into the wide one.

If two lists have different lengths, the call fails with `UnequalLengths`, and adds nothing.

A product has two factors. A third is exact too if it's the same for the whole sum: multiply the sum
by it, as below. One that differs from cell to cell rounds if you multiply it in beforehand, as in
`add_product(density * volume, temperature)`. To keep it exact, multiply that cell's own sum by it
and merge the result, which takes about a microsecond.

## Multiplying a sum by a constant
`.multiplied_by(factor)` returns a sum of either kind times a double, with no rounding. The result
is a `WideAccumulator` like any other, and the original doesn't change.

```stet
import ocean/exact_sum

const density = 1025.0
const specific_heat = 4000.0
const time_step = 1e6

fn main() {
  volumes = [4e15, 3e15]
  var warming = exact_sum.accumulate_products(volumes, [12.75, 4.75])
  warming.subtract(exact_sum.accumulate_products(volumes, [12.5, 4.75]))

  // The heat capacity of a cubic metre is two factors. Multiplying them first could round.
  var budget = warming.multiplied_by(density).multiplied_by(specific_heat)
  Console.print("{budget.total()}")  // This prints 4.1e+21.

  // The inflow is each area times its flux, times the time step.
  inflow = exact_sum.accumulate_products([5e13], [82.0]).multiplied_by(time_step)
  budget.subtract(inflow)
  Console.print("{budget.sign()}")  // This prints zero.
}
```

### When a multiple is refused
A sum has a fixed size, so not every multiple can be held. One that can't is never rounded. The call
fails with `DoesNotFit`, which is one of:
- `:too_fine`, if the multiple has a bit below 2^-2148 (about 1e-647).
- `:too_large`, if it's past the room of 2^89 times the largest product (about 2e643).

**A sum of ordinary size, or a large one, can be refused as too fine.** That limit is on the sum's
last digit, and not on its total. Every digit is kept, and each factor like 0.99 or 0.1 puts the
last one about 16 powers of ten further down.
- **A decay factor like 0.99 allows about 40 steps.** A sum of 4e15 × 12.3 is refused at step 41,
  while it still totals 3.3e16.
- **One tiny product can be enough,** such as the square of a tracer that has nearly died out. A sum
  of 2 × 2 and 1e-300 × 1e-300 totals 4, and is refused the first time that it's multiplied by 0.1.

An `Accumulator`'s `multiplied_by` can't fail. Nor can a sum of products times eight constants in a
row, if every factor is zero or from 1e-40 to 1e40 in size. Nearer the limits, the order of the
constants can decide whether a step is refused, but it never changes an answer.

To go on, total the sum and start a new one from that total. You can do that at every step, as here,
or only after a refusal, which leaves the sum as it was. **It rounds once each time,** so a leak
that's too small to show in that total is lost.

```stet
import ocean/exact_sum

fn main() {
  var tracer = exact_sum.accumulate_products([4e15], [12.3])
  for _ in 0..1000 {
    // The total is rounded. The new sum is a plain one, so its multiple is never refused.
    tracer = exact_sum.accumulate([tracer.total()]).multiplied_by(0.99)
  }

  Console.print("{tracer.total()}")  // This prints 2124025372604.3662.
}
```

## Checkpoints and other machines
**An unrounded sum can't be saved, or sent to another machine.** Neither kind of accumulator can be
written out, and a program that tries to save a record with one in it is refused.

You can save its `total()`, but that loses all that doesn't fit in one double, which is whatever
lies beyond about 16 digits. A sum of products that's too large or too small for any double comes
back as an infinity or a zero. So rounding gets back into a budget, and its answer can depend on
when the run was restarted, or on how the cells were shared among machines.

```stet
import ocean/exact_sum

fn main() {
  heat = exact_sum.accumulate([1e25, 7.0])
  saved = heat.total()
  Console.print("{saved}")  // This prints 1e+25.

  // After a restart, the 7 is gone, and looks like a leak.
  var change = exact_sum.accumulate([saved])
  change.subtract(heat)
  Console.print("{change.total()}")  // This prints -7.
}
```

## Infinities, NaN and zero
1. If any value is NaN, or there are infinities of both signs, the total is NaN.
2. Otherwise, if there's an infinity, the total is that infinity.
3. Otherwise the true sum is rounded. It's infinite only if the whole sum is too large for a double,
   whatever it passed through on the way. A sum of zero is +0, whatever zeros went into it.

A product is NaN if either factor is NaN, or if it's zero times an infinity. Otherwise an infinite
factor makes it an infinity, signed as in multiplication. It then counts as a value in those rules.
A product of finite factors never counts as an infinity. `multiplied_by` follows the same rule, with
the unrounded sum as one factor: it's zero only if it's exactly zero, and infinite only if an
infinity went into it.

So leave out land cells that are marked with NaN, or give 0 for them in `accumulate_by`. In a
product, a capacity of zero doesn't hide a temperature that's NaN.

A sum of products can be too small for any double without being zero. It then totals +0 if it's
positive and -0 if it's negative, so check a budget with `sign()`. An infinity has its own sign.

A quotient follows IEEE 754 for signs, division by zero, infinities and NaN. A sum that's exactly
zero counts as +0, and any other finite sum as finite and exact, whatever it would total.

## The demo
It sums the heat in a hundred million made-up cells (800 MB), shows how plain totals change with the
thread count, and finds a leak of a quarter of a joule. Pass a number for fewer cells.

    stet build demo/main.stet -o tmp/demo && tmp/demo

## Speed
bench/main.stet totals the heat and the fluxes of a quarter-degree ocean model, which has 1,440 by
1,080 by 75 cells. It needs 2.8 GB, all of it for the model's fields.

    stet build bench/main.stet -o tmp/bench && tmp/bench

On four cores of a Xeon with AVX-512, a pass over those 117 million cells takes about:

| How they're added | Time |
|-|-|
| `sum` of the whole list | 24 ms |
| `accumulate_by` of a volume times a temperature | 50 ms |
| Your own threads, with `add_all` for each row | 25 ms |
| Your own threads, with `add` for each cell | 70 ms |
| A total for each column, by `sum`, if its cells are together | 35 ms |
| The same by `accumulate_by` or `add`, if its cells are a level apart | 75 ms |
| The same with an accumulator for each column of a row, a level at a time | 170 ms |

The first three are about as fast as that machine can read memory. With only AVX2, each takes 20 to
35 ms longer.

Those times are for values that are zero, or are within 16 powers of ten of the largest one near
them and aren't subnormal. On one core, other finite values take 2 to 3 ns each in a long run. In
rows of 80 or more they take about 3 to 7 ns. That's only slower, and never less exact.
bench/unusual.stet times those, and tiny sums. With NaNs all through a run, it's about 12 ns.

A product takes about 8 ns on one core, and a total or a quotient of products about half a
microsecond. For the model above, on four cores, the heat takes about 0.4 s by exact products, and
the mean temperatures of all its columns about 1 s. Multiplying a sum takes about a microsecond, or
up to two if its bits fill the row.

## How it works
Every finite double is a whole multiple of 2^-1074. An accumulator holds that whole number in 67
limbs, which are 32 bits apart but 64 bits wide. Carries are settled after 2,047 additions
(limbs.stet). Values reach the limbs in one of three ways (tally.stet):
- **Through a window,** usually. It's a pair of limbs in vector registers, placed just under a
  block's largest value. Eight significands at a time are shifted and added to it, and the block's
  sum then goes into the row (window.stet). A short sum is rounded straight from its window.
- **One at a time,** if a block doesn't fit a window. Each is shifted and added to two limbs.
- **Through bins,** if a long run keeps missing. Significands that would get the same shift are
  first added together, in 64 KB of stack (bins.stet).

The values that you give to `add` wait in the accumulator until there's a block of 80. A long list
is cut into shares for the threads, and a share into strips, which are read side by side.

A product is a whole multiple of 2^-2148, so a wide accumulator has 133 limbs. The two significands
are multiplied as integers, and go straight into them (wide_accumulator.stet). To divide, it searches the
doubles near a guess, comparing the dividend exactly with the divisor times each midpoint
(ratio_rounding.stet). Its total is its quotient by 1. To multiply a sum, each limb times the factor's
significand goes into a row of 201 limbs on the stack, which is then cut back to 133 if that loses
nothing (long_row.stet).

The limbs have room for 2^75 times the largest double, and wide ones for 2^89 times the largest
product. Only merging a sum with its own copy over and over, or adding to one that was multiplied
nearly that far, can pass that. It's checked whenever carries are settled, and a sum that's too
large panics.

## What's proved
- `sum` and `sum_products` return the true sum, rounded to the nearest double with ties to even.
  The four `accumulate` calls hold that sum exactly, with no subnormal or bit of a product lost.
- In either kind of accumulator, adding, merging and subtracting change the sum by exactly the right
  amount, and `total` rounds it in the same way.
- A call that takes two lists fails just when their lengths differ, and `add_products` then changes
  nothing.
- Infinities, NaN and zero follow the rules above, in every call. Subtracting an `Accumulator` is
  the same as adding the negation of each of its values.
- A total isn't changed by the order of values, pairs or factors, or by how they're shared among
  threads. Plain values total the same in either kind of accumulator.
- If you subtract one `Accumulator` of finite values from another, the same values in another order
  give +0, and sums that differ at all never give zero.
- `sign` is that of the true sum. So a budget of finite products and fluxes is `:zero` just when
  nothing leaked, even if you multiplied its sums by a finite heat capacity and time step.
- `divided_by` returns the true quotient, rounded to the nearest double with ties to even. With
  finite values and finite positive weights, a mean never lies outside its values.
- `multiplied_by` returns the true multiple, or fails. It fails only if both factors are finite, and
  the multiple has a bit below 2^-2148 or is past the room. It never fails for an `Accumulator`.
- A sum that's within its room, times 1, is the same sum, and times -1 is its opposite.
- No overflow spoils a sum, and no arithmetic or index in the package can panic.
- An accumulator's methods always end, and their only panic is the one for a sum that's too large.
  The compiler checks that they never allocate.

A sum's *room* is 2^75 times the largest double, or in a `WideAccumulator`, 2^89 times the largest
product.

Each call's claims are in exact_sum.stet, products.stet, wide_accumulator.stet, signs.stet, quotients.stet or multiples.stet, and those about several calls
are in proved.stet.

### Where the proofs stop
- What they say of an answer is about calls that return. A sum that stays within its room should
  never panic. That's proved for settling carries, which is where the size is checked, but is only
  tested for a whole call, such as `merge` or `multiplied_by`.
- Stet treats all NaNs as one, so they don't say which NaN a total is. The code always returns the
  standard one, but only a caller in another language could see that, and no test does.
- `accumulate_by` is proved for the functions that this project gives it, one of which reads any
  list. To have it proved for yours, claim `is_sum_of` as shown below. Yours may panic or allocate.
  The same goes for `accumulate_products_by`, with `is_sum_of_products`.
- They assume that Stet's parallel loops give a plain loop's result, and that its vector code does
  what the source says.
- They rest on a few short definitions: what a double's bits stand for (`units_in`, doubles.stet),
  which double is nearest (`is_nearest`, rounding.stet, and `is_nearest_ratio`, ratio_rounding.stet), the
  rules for infinities and NaN (those named `…_by_the_rule`, kind.stet), those for signs and
  division (`sign_of` and `is_quotient_of`, signs.stet and quotients.stet), and that for multiples (`is_multiple_of`,
  multiples.stet). Tests compare totals, quotients and multiples with a big-integer model that uses
  none of them.

### Proving it for your own function
`is_sum_of(total, values)` says that a total is the true sum of the values, rounded by the rules
above, and `is_sum_of_products(total, pairs)` says that of products. They're only for claims, so the
lists here are never made.

```stet
import ocean/exact_sum

fn heat(volumes: [F64], temperatures: [F64]) -> F64 {
  require volumes.size == temperatures.size
  spec cells = range_list(0, volumes.size).map(i => volumes[i] * temperatures[i])
  claim exact_sum.is_sum_of(result, cells)

  exact_sum.accumulate_by(volumes.size, i => volumes[i] * temperatures[i]).total()
}

fn exact_heat(volumes: [F64], temperatures: [F64]) -> F64 {
  require volumes.size == temperatures.size
  spec cells = range_list(0, volumes.size).map(i => (volumes[i], temperatures[i]))
  claim exact_sum.is_sum_of_products(result, cells)

  exact_sum.accumulate_products_by(volumes.size, i => (volumes[i], temperatures[i])).total()
}

fn main() {
  Console.print("{heat([2.0, 3.0], [5.0, 7.0])}")  // This prints 31.
  Console.print("{exact_heat([2.0, 3.0], [5.0, 7.0])}")  // This prints 31.
}
```

## What's only tested
- That `sum`, `sum_products` and the four `accumulate` calls return, and that they only ask your
  function for indexes below the count. The proofs of that cover one thread's work, but not the code
  that shares the work out.
- That those six allocate nothing for each value or pair. A call that's shared among threads
  allocates a list for the shares' sums.
- That a sum which is too large to hold makes `multiplied_by` fail, and other calls panic. It's
  proved that none of them returns a wrong answer instead.
- That a sum of products times eight constants fits, if every factor is from 1e-40 to 1e40 in size.
- That ordinary values fit a window, and so take the fast way, and that a quotient's first guess is
  close. The answers are proved either way.
- Real threads and vectors. test/every_call.py runs every call on 1, 2, 4 and 7 threads, and on 3
  without AVX-512, with values that go through windows, through bins and one at a time. It compares
  every bit that's held with Python's integers, unless the total is infinite or NaN.
  test/every_product.py compares the totals, signs, quotients and multiples of products with
  Python's too.
- That a program which imports the package can be released. test/released_callers.py releases one
  for each public call and one for them all, and compares what each prints when it's run and once
  it's released. It only makes native programs. Its `stet add` takes about a minute if nothing is
  cached.
- The examples on this page. That script runs each one and compares what it prints, and releases it
  without its claims. slow/as_a_caller.py proves and releases them with their claims. It takes over
  a minute, so run it by hand, from this folder.
- Speed. test/hundred_million.sh runs the demo at full size on 1, 2, 3, 4 and 7 threads, and without
  AVX-512. It expects the total that Python's `math.fsum` gives, within two seconds.
  test/slow_ways.sh expects 20 ns at most for a value that fits no window, and that rows which are
  just long enough for bins don't take much longer than shorter ones. test/many_products.sh adds a
  hundred million products by each call, on 1, 2, 4 and 7 threads, and expects one thread to take
  two seconds at most. test/many_multiples.sh multiplies a million sums on one thread, and expects
  four seconds at most. Nothing checks the other times on this page.
