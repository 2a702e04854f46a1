# exact_sum

This package is for ocean modellers, and anyone else who has to tell a real leak in a budget from
rounding noise. It adds doubles and their products exactly, and rounds only once, to the nearest
double with ties to even. So a total has the same bits for any order or number of threads.

## Totalling values and checking a budget
Add the package with `stet add PATH/TO/THIS/FOLDER ocean/exact_sum`, and then:

```stet
import ocean/exact_sum { Accumulator }

fn main() {
  // A plain loop would give 0 here.
  Console.print("{exact_sum.sum([1e100, 1.0, -1e100])}")  // This prints 1.

  // Give each thread or region its own accumulator, and merge them at the end.
  var before = Accumulator.new(), south = Accumulator.new()
  before.add_all([1e25, 7.0])
  south.add(3e24)
  before.merge(south)

  // Subtract before you round, to see a leak that's too small to show in either total.
  var budget = exact_sum.accumulate([3e24, 6.75, 1e25])
  budget.subtract(before)
  Console.print("{budget.sign()}")  // This prints negative.
  Console.print("{budget.total()}")  // This prints -0.25.
}
```

| Call | What it does |
|-|-|
| `sum(values)` | Returns the rounded total of a list, using all cores. |
| `accumulate(values)` | Does the same, but returns an unrounded `Accumulator`. |
| `accumulate_by(count, i => …)` | Does that for values that you compute, with no list. |
| `Accumulator.new()` | Returns an empty sum, which takes about 1.2 KB. |
| `.add(value)`, `.add_all(values)` | Adds on this thread. `add_all` is faster for a list. |
| `.merge(other)`, `.subtract(other)` | Adds or takes away another sum, exactly. |
| `.total()` | Rounds the sum so far. You can go on adding afterward. |
| `.sign()` | Says whether the unrounded sum is `:negative`, `:zero`, `:positive` or `:nan`. |
| `.divided_by(other)` | Returns the true quotient of two sums, rounded once. |
| `.multiplied_by(factor)` | Returns the exact multiple, and leaves the original as it was. |

## Products and means
`capacity * temperature` is rounded before it gets here. Give the two factors instead, and their
true product goes into a `WideAccumulator`.

```stet
import ocean/exact_sum

fn main() {
  // Two cells, and then the same water with the first cell cut into two layers.
  before = exact_sum.accumulate_products([4e15, 3e15], [12.3, 4.7])
  capacities = [1e15, 3e15, 3e15]
  after = exact_sum.accumulate_products(capacities, [12.3, 12.3, 4.7])

  // The budget sets the change in heat, which is made of products, against plain fluxes.
  var budget = copy after
  budget.subtract(before)
  budget.subtract(exact_sum.accumulate([1e18, -1e18]))
  Console.print("{budget.sign()}")  // This prints zero.
  budget.add(-0.25)
  Console.print("{budget.total()}")  // This prints -0.25.

  // The mean temperature is the heat divided by the capacity.
  mean = after.divided_by(exact_sum.accumulate(capacities))
  Console.print("{mean}")  // This prints 9.042857142857143.
}
```

| Call | What it does |
|-|-|
| `sum_products(left, right)` | Returns the rounded total of two lists' products, using all cores. |
| `accumulate_products(left, right)` | Does the same, but returns an unrounded `WideAccumulator`. |
| `accumulate_products_by(count, i => (…, …))` | Does that for pairs that you compute. |
| `WideAccumulator.new()` | Returns an empty sum, which takes about 1.1 KB. |
| `.add_product(a, b)`, `.add_products(left, right)` | Adds products on this thread. |

A `WideAccumulator` has all of an `Accumulator`'s methods too. Either kind can be divided by either,
but only a wide one can merge or subtract both kinds. Given lists of different lengths, a call fails
with `UnequalLengths` and adds nothing.

## Multiplying by a constant
A multiple of either kind of sum is a `WideAccumulator`.

```stet
import ocean/exact_sum

const density = 1025.0
const specific_heat = 4000.0
const time_step = 1e6

fn main() {
  volumes = [4e15, 3e15]
  var warming = exact_sum.accumulate_products(volumes, [12.75, 4.75])
  warming.subtract(exact_sum.accumulate_products(volumes, [12.5, 4.75]))

  // The heat capacity of a cubic metre is two factors. Multiplying them first could round.
  var budget = warming.multiplied_by(density).multiplied_by(specific_heat)
  Console.print("{budget.total()}")  // This prints 4.1e+21.

  // The inflow is each area times its flux, times the time step.
  inflow = exact_sum.accumulate_products([5e13], [82.0]).multiplied_by(time_step)
  budget.subtract(inflow)
  Console.print("{budget.sign()}")  // This prints zero.
}
```

A third factor that differs from cell to cell rounds if you multiply it in beforehand. To keep it
exact, multiply that cell's own sum by it, and merge the result.

## Limits
A sum's *room* is the most that it's sure to hold: 2^75 times the largest double, or in a
`WideAccumulator`, 2^89 times the largest product (about 2e643). A sum that's too large to hold
panics, and never wraps. You can only get there by merging a sum with its own copy over and over, or
by adding to one that was multiplied nearly that far.

### A multiple can be refused
A multiple is never rounded. If it can't be held, the call fails with `DoesNotFit`. That's
`:too_large` if it's past the room, or `:too_fine` if it has a bit below 2^-2148 (about 1e-647).

**A sum of ordinary size, or a large one, can be refused as too fine.** Every digit is kept, and
each factor like 0.99 or 0.1 puts the last one about 16 powers of ten further down.
- **A decay factor like 0.99 allows about 40 steps.** A sum of 4e15 × 12.3 is refused at step 41,
  while it still totals 3.3e16.
- **One tiny product can be enough,** such as the square of a tracer that has nearly died out. A sum
  of 2 × 2 and 1e-300 × 1e-300 totals 4, and can't be multiplied by 0.1.

An `Accumulator`'s `multiplied_by` can't fail. Nor can a sum of products times eight constants in a
row, if every factor is zero or from 1e-40 to 1e40 in size. Nearer the limits, the order of the
constants can decide whether a step is refused, but it never changes an answer.

To go on, start a new sum from the total, either at every step or only after a refusal. **That
rounds each time,** so a leak that's too small to show in the total is lost.

```stet
import ocean/exact_sum

fn main() {
  var tracer = exact_sum.accumulate_products([4e15], [12.3])
  for _ in 0..1000 {
    // The total is rounded. The new sum is a plain one, so its multiple is never refused.
    tracer = exact_sum.accumulate([tracer.total()]).multiplied_by(0.99)
  }

  Console.print("{tracer.total()}")  // This prints 2124025372604.3662.
}
```

### An unrounded sum can't be saved
**Neither kind of accumulator can be saved, or sent to another machine,** even inside a record.
Saving its `total()` loses all beyond about 16 digits, and a sum that's too large or too small for
any double comes back as an infinity or a zero. So a budget can then depend on when the run was
restarted, or on how the cells were shared among machines.

```stet
import ocean/exact_sum

fn main() {
  heat = exact_sum.accumulate([1e25, 7.0])
  saved = heat.total()
  Console.print("{saved}")  // This prints 1e+25.

  // After a restart, the 7 is gone, and looks like a leak.
  var change = exact_sum.accumulate([saved])
  change.subtract(heat)
  Console.print("{change.total()}")  // This prints -7.
}
```

## Infinities, NaN and zero
1. If any value is NaN, or there are infinities of both signs, the total is NaN. So leave out land
   cells that are marked with NaN, or give 0 for them. A capacity of zero doesn't hide a NaN.
2. Otherwise, if there's an infinity, that's the total, and `sign()` gives its sign.
3. Otherwise the total is only infinite if the whole sum is too large for a double, whatever it
   passed through on the way. A sum of exactly zero totals +0.
4. A sum of products that's too small for any double totals +0 or -0, by its sign. So check a budget
   with `sign()`.
5. A product is NaN if either factor is, or if it's zero times an infinity. Otherwise an infinite
   factor makes it an infinity, signed as in multiplication. Finite factors never do.
6. A multiple follows the rule for a product, and a quotient follows IEEE 754. In both, an exact
   zero counts as +0, and any other sum of finite terms as finite and exact, whatever it totals.

## Speed
On four cores, a hundred million values take about 20 ms by `sum`, and as many products about 0.4 s.
Subnormals, NaNs, and values over 16 powers of ten below their neighbors are slower, at up to about
12 ns each on one core, but no less exact. A multiple or a quotient takes about a microsecond.
bench/main.stet has more times. The demo finds a leak of a quarter of a joule in a hundred million
cells (800 MB), or in as many as you pass it:

    stet build demo/main.stet -o tmp/demo && tmp/demo

## What's proved
- Every call that adds, merges or subtracts holds the true sum, and every total is that sum rounded
  to the nearest double. No order, and no sharing among threads, changes a bit of it.
- Infinities, NaN and zero follow the rules above.
- `sign` is that of the true sum. So a budget of finite products and fluxes is `:zero` just when
  nothing leaked, even if you multiplied its sums by finite constants.
- `divided_by` returns the true quotient, rounded once. With finite values and finite positive
  weights, a mean never lies outside its values.
- `multiplied_by` returns the true multiple, or fails for one of the two reasons above. It never
  fails for an `Accumulator`, or if either factor is infinite or NaN. A sum that's within its room,
  times 1, is the same sum, and times -1 is its opposite.
- A call that takes two lists fails just when their lengths differ, and then changes nothing.
- No overflow spoils a sum, and no arithmetic or index in the package can panic. An accumulator's
  methods always end, never allocate, and have no panic but the one for a sum that's too large.

The proofs of answers are about calls that return, and don't say which NaN is returned. They assume
that Stet's parallel loops and vector code do what the source says. They also rest on short
definitions, such as which double is nearest, so tests compare the answers with a big-integer model
that uses none of those.

`accumulate_by` and `accumulate_products_by` are proved for the functions that this project gives
them. To have them proved for yours, which may panic or allocate, claim that the total `is_sum_of`
your values or `is_sum_of_products` of your pairs. The lists here are never made.

```stet
import ocean/exact_sum

fn heat(volumes: [F64], temperatures: [F64]) -> F64 {
  require volumes.size == temperatures.size
  spec cells = range_list(0, volumes.size).map(i => volumes[i] * temperatures[i])
  claim exact_sum.is_sum_of(result, cells)

  exact_sum.accumulate_by(volumes.size, i => volumes[i] * temperatures[i]).total()
}

fn exact_heat(volumes: [F64], temperatures: [F64]) -> F64 {
  require volumes.size == temperatures.size
  spec cells = range_list(0, volumes.size).map(i => (volumes[i], temperatures[i]))
  claim exact_sum.is_sum_of_products(result, cells)

  exact_sum.accumulate_products_by(volumes.size, i => (volumes[i], temperatures[i])).total()
}

fn main() {
  Console.print("{heat([2.0, 3.0], [5.0, 7.0])}")  // This prints 31.
  Console.print("{exact_heat([2.0, 3.0], [5.0, 7.0])}")  // This prints 31.
}
```

## What's only tested
- The six calls that use all cores return, ask your function only for indexes below the count, and
  allocate nothing for each value or pair. A long run allocates one list, for the threads' sums.
- No call panics while a sum is within its room, which is only proved for settling carries. A sum
  that's too large to hold makes `multiplied_by` fail, and other calls panic. It's proved that none
  returns a wrong answer instead.
- A sum of products times eight constants fits, within the sizes above.
- Real threads and vectors give the same answers as Python's integers.
- A program that uses any of the calls can be released as a native program, and the examples on this
  page print what they say.
- Ordinary values take the fast way. A hundred million values or products take two seconds at most
  on one core, and a million multiples take four. Nothing checks the other times on this page.

## Working on the package
Start at exact_sum.stet, whose first comment says how the package works. Each call begins with its
claims. Those about several calls are in proved.stet, and the longer lemmas are in proofs/.

| Where | What it holds | What runs it |
|-|-|-|
| `*.tests` | Tests in Stet, which only simulate threads and vectors | `stet test` |
| test/ | Scripts that check and time real builds, and release callers | `stet test --scripts` |
| check/ | Programs for those scripts to build | The scripts in test/ |
| slow/ | A script that proves this page's examples, and can take minutes | You, from this folder |
| bench/ | Programs that print times, and check nothing | You |
