import random
import runtime
import sim
import tasks
import ./model
import ./plain
import ./samples { Mix }
import ./tally { max_binned_run, min_long_run }

// The tests of this module's parts can use what's declared here, so the helpers that they share
// come first.

type Pair = (F64, F64)

const infinity = F64.infinity()
const largest = F64.max_value()
const smallest = 5e-324

fn two_to(power: Int) -> F64 { 1.0.ldexp(power) }

fn products_of(pairs: [Pair]) -> WideAccumulator {
  var accumulator = WideAccumulator.new()
  for (a, b) in pairs { accumulator.add_product(a, b) }
  accumulator
}

// This compares every bit that's held, and not just the 53 that a total shows.
fn holds_products_of(accumulator: WideAccumulator, pairs: [Pair]) -> Bool {
  accumulator.kind == :finite
    and model.number_in(accumulator.fine_units.row) == model.fine_units_in_all(pairs)
}

const odd_factors = [
  0.0,
  -0.0,
  smallest,
  -smallest,
  1.5,
  largest,
  -largest,
  infinity,
  -infinity,
  F64.nan(),
]

fn odd_pairs() -> List<Pair> { odd_factors.flat_map(a => odd_factors.map(b => (a, b))) }

fn largest_product_doubled(sign: F64, times: Size) -> WideAccumulator {
  var huge = products_of([(sign * largest, largest)])
  for _ in 0..times { huge.merge(copy huge) }
  huge
}

fn one_by_one(values: [F64]) -> Accumulator {
  var accumulator = Accumulator.new()
  for value in values { accumulator.add(value) }
  accumulator
}

fn total_of(values: [F64]) -> F64 { one_by_one(values).total() }

test "it rounds once" {
  expect total_of([0.1; 10]) == 1.0
  expect total_of([0.1, 0.2, -0.3]) == 2.7755575615628914e-17
  expect total_of([9007199254740992.0, 1.0]) == 9007199254740992.0
  expect total_of([9007199254740994.0, 1.0]) == 9007199254740996.0
  expect total_of([9007199254740992.0, 1.0, smallest]) == 9007199254740994.0
}

test "subnormals and huge terms that cancel lose nothing" {
  expect total_of([1e100, 1.0, -1e100]) == 1.0
  expect total_of([largest, largest, smallest, -largest, -largest]) == smallest
  expect total_of([largest, largest, -largest]) == largest
  expect total_of([smallest, smallest, smallest]) == 1.5e-323
}

test "taking a total rounds nothing that's held" {
  var accumulator = one_by_one([1e16, 1.0])
  expect accumulator.total() == 1e16
  accumulator.add(1.0)
  expect accumulator.total() == 10000000000000002.0
  accumulator.add(-1e16)
  expect accumulator.total() == 2.0
}

test "a sum of zero is +0" {
  expect total_of([]).bits() == 0
  expect total_of([-0.0, -0.0]).bits() == 0
  expect total_of([-1.5, 1.5]).bits() == 0
}

test "a column of land is +0, unless one of its cells holds something" {
  land = List.filled(75, each(0.0, -0.0))
  expect sum(land).bits() == 0
  value = each(smallest, -1.0, F64.nan())
  for at in 0..land.size {
    var column = copy land
    column[at] = value
    expect sum(column).bits() == value.bits()
  }
}

test "infinities and NaN follow the stated rule" {
  expect total_of([1.0, F64.nan(), infinity]).is_nan()
  expect total_of([infinity, 1.0, -infinity]).is_nan()
  expect total_of([infinity, infinity, -1.0]) == infinity
  expect total_of([largest, largest]) == infinity
  expect total_of([largest, largest, -infinity]) == -infinity
}

const odd_values = [0.0, -0.0, smallest, largest, -largest, infinity, -infinity, F64.nan()]

test "any three odd values agree with the model, however they're split" {
  for a in odd_values {
    for b in odd_values {
      for c in odd_values {
        expected = model.sum([a, b, c]).bits()
        expect total_of([a, b, c]).bits() == expected
        expect sum([a, b, c]).bits() == expected

        var merged = one_by_one([a]), subtracted = one_by_one([a])
        merged.merge(one_by_one([b, c]))
        subtracted.subtract(one_by_one([-b, -c]))
        expect merged.total().bits() == expected
        expect subtracted.total().bits() == expected
      }
    }
  }
}

// The processor also rounds a sum of two once. Adding 0 turns its -0 into +0.
test "a sum of two is the processor's" (mix: Mix, seed: Int) {
  for pair in samples.values(mix, 200, seed).chunks(2) {
    expect total_of(pair).bits() == (pair[0] + pair[1] + 0.0).bits()
  }
}

test "any values agree with the model" (values: List<F64>) {
  expect total_of(values).bits() == model.sum(values).bits()
}

test "order and sharing change no bit" (mix: Mix, count: u8, seed: Int) {
  var values = samples.values(mix, count, seed), rng = random.new(seed)
  expected = model.sum(values)

  rng.shuffle(edit values)
  var shares = List.filled(1 + rng.below(9), Accumulator.new())
  for value in values { shares[rng.below(shares.size)].add(value) }

  // The shares are merged in a random tree.
  while shares.size > 1 {
    share = shares.swap_remove(rng.below(shares.size))
    shares[rng.below(shares.size)].merge(share)
  }

  expect shares[0].total().bits() == expected.bits()
}

test "a long run of values agrees with the model" {
  values = samples.values(each(Mix.all), 10_000, 1)
  expect total_of(values).bits() == model.sum(values).bits()
}

test "subtracting finds a leak that neither total shows" {
  before = one_by_one([1e25, 3e24, 7.0])
  var after = one_by_one([3e24, 6.75, 1e25])
  expect after.total() == before.total()
  after.subtract(before)
  expect after.total() == -0.25
}

fn doubled(take accumulator: Accumulator, times: Size) -> Accumulator {
  for _ in 0..times { accumulator.merge(copy accumulator) }
  accumulator
}

test "a sum that's NaN still panics once its finite values are past the room" {
  full = doubled(one_by_one([largest, F64.nan()]), 75)
  expect full.total().is_nan()

  sim.allow_panics(1)
  expect tasks.isolated(() => doubled(full, 1)) fails tasks.StopReport { .. }
  expect runtime.last_stop()?.message == "an exact sum is over 2^75 times the largest double"
}

fn all_at_once(values: [F64]) -> Accumulator {
  var accumulator = Accumulator.new()
  accumulator.add_all(values)
  accumulator
}

fn holds_all_of(accumulator: Accumulator, values: [F64]) -> Bool {
  plain.holds_all_of(accumulator.whole(), values)
}

test "a run holds what add does, short or long" (mix: Mix, extra: u8, seed: Int) {
  values = samples.values(mix, min_long_run - 100 + 4 * Int(extra), seed)
  var accumulator = one_by_one(values[..7])
  accumulator.add_all(values[7..])
  expect holds_all_of(accumulator, values)
  expect holds_all_of(accumulate_by(values.size, at => values[at]), values)
}

test "add holds every value, wherever its batch ends" (mix: Mix, count: u8, seed: Int) {
  values = samples.values(mix, 2 * Int(count), seed)
  expect holds_all_of(one_by_one(values), values)
}

type Call = add | add_all | merge | subtract | merge_copy

test "any calls in any order lose nothing" (calls: List<(Call, u8)>, mix: Mix, seed: Int) {
  var accumulator = Accumulator.new(), added = List<F64>()
  for (call, count) in calls {
    values = samples.values(mix, count, seed)
    match call {
      :add => for value in values { accumulator.add(value) }
      :add_all => accumulator.add_all(values)
      :merge => accumulator.merge(one_by_one(values))
      :subtract => accumulator.subtract(accumulate(values.map(value => -value)))
      :merge_copy => {
        accumulator.merge(copy accumulator)
        accumulator.subtract(accumulate(added))
        accumulator.add_all(values)
      }
    }

    added.extend(values)
    expect holds_all_of(accumulator, added)
  }

  expect accumulator.total().bits() == model.sum(added).bits()
}

test "add_all agrees with the model on a long run" {
  values = samples.values(each(Mix.all), 20_001, 2)
  expect all_at_once(values).total().bits() == model.sum(values).bits()
}

test "windows that fill up lose nothing" {
  magnitude = each(largest, 2.0.nextafter(0.0), 1.0, F64.smallest_normal().nextafter(0.0))
  values = List.filled(10_001, magnitude * each(1.0, -1.0))
  expect holds_all_of(all_at_once(values), values)
}

test "every exponent goes into the right place" {
  sign = each(1.0, -1.0)
  values = List.filled_by(3 * 2098, i => (sign * 1.7).ldexp(i / 3 - 1074))
  expect holds_all_of(all_at_once(values), values)
}

test "a long run follows the rule for infinities and NaN, wherever they are" {
  var values = List.filled(min_long_run + 1, 1.0)
  values[each(0, 1, min_long_run)] = each(infinity, -infinity, F64.nan())
  values[each(2, 3)] = each(1.0, infinity, -infinity)
  expect all_at_once(values).total().bits() == model.sum(values).bits()
}

test "a run can go from windows to bins and back" {
  values = samples.values(:ocean, 3000, 4)
    + samples.values(:any_finite, 3000, 5)
    + samples.values(:ocean, max_binned_run + 9001, 6)
  expect holds_all_of(all_at_once(values), values)
  expect holds_all_of(computed_in_shares(values, 1), values)
}

expect sum([]).bits() == 0
expect sum([1e100, 1.0, -1e100]) == 1.0
expect accumulate_by(100, i => F64(i + 1)).total() == 5050.0

test "a count of 0 asks for no value" {
  empty = accumulate_by(0, _ => panic("there are no values"))
  expect empty.total().bits() == 0 and empty.sign() == :zero
}

test "a short sum agrees with the model, however it's given" (mix: Mix, count: u8, seed: Int) {
  values = samples.values(mix, count, seed)
  expected = model.sum(values).bits()
  expect sum(values).bits() == expected
  expect accumulate(values).total().bits() == expected
  expect accumulate_by(values.size, at => values[at]).total().bits() == expected
}

test "sums on either side of each limit agree with the model" {
  count = each(batch_size, max_block, min_long_run) + each(-1, 0, 1)
  values = samples.values(each(Mix.ocean, Mix.cancelling), count, 7)
  expected = model.sum(values).bits()
  expect sum(values).bits() == expected
  expect total_of(values).bits() == expected
  expect accumulate_by(count, at => values[at]).total().bits() == expected
}

fn computed_in_shares(values: [F64], shares: Shares) -> Accumulator {
  accumulate_many(values.size, shares, at => values[at])
}

test "any number of shares holds the same" (mix: Mix, count: u8, shares: u8, seed: Int) {
  values = samples.values(mix, count, seed)
  shared = computed_in_shares(values, Int(shares) + 1)
  expect holds_all_of(shared, values)
}

test "shares that are long enough for bins hold the same" {
  values = samples.values(each(Mix.all), 3 * min_long_run + 2, 3)
  shared = computed_in_shares(values, each(1, 2, 3, 4, max_shares))
  expect holds_all_of(shared, values)
}

test "a count that's shared among threads has each of its values added once" {
  count = each(2 * min_share - 1, 2 * min_share, 300_000, 3 * min_share + 2)
  expected = F64(count * (count - 1) / 2)
  expect accumulate_by(count, at => F64(at)).total() == expected
  expect sum(List.filled_by(count, at => F64(at))) == expected
}

test "values that are shared among threads lose no bit, through windows or bins" {
  values = samples.values(each(Mix.ocean, Mix.any_finite), 2 * min_share + 1, 8)
  expect holds_all_of(accumulate(values), values)
  expect holds_all_of(accumulate_by(values.size, at => values[at]), values)
}

test "infinities in different shares meet" {
  var values = List.filled(2 * min_share + 1, 0.5)
  expect sum(values) == F64(min_share) + 0.5
  values[0] = infinity
  expect sum(values) == infinity
  values[2 * min_share] = -infinity
  expect sum(values).is_nan()
  expect accumulate_by(values.size, at => values[at]).total().is_nan()
}

// Returns the most that `sum`, `accumulate` or `accumulate_by` asks of the heap for these values.
fn most_allocated(values: [F64]) -> Int {
  by_sum = sim.bytes_allocated(() => { _ = sum(values) })
  by_list = sim.bytes_allocated(() => { _ = accumulate(values) })
  by_index = sim.bytes_allocated(() => { _ = accumulate_by(values.size, at => values[at]) })
  max(by_sum, max(by_list, by_index))
}

test "a call that stays on one thread allocates nothing" {
  count = each(1, batch_size - 1, batch_size, max_block + 1, 2 * min_share - 1)
  expect most_allocated(samples.values(each(Mix.ocean, Mix.any_finite), count, 9)) == 0
}

test "a call that's shared among threads allocates a few kilobytes, and nothing for each value" {
  values = samples.values(each(Mix.ocean, Mix.any_finite), 2 * min_share, 9)
  expect most_allocated(values) <= 4096
}
