import big { Integer }
import ./model
import ./samples { Mix }

// Returns whether the block fits a window, and checks its subtotal if so.
fn fits(block: [F64], guess: Base? = none) -> Bool {
  found = subtotal(block, guess, true) else return false
  high = Integer.from_int(Int(found.scaled >> 62)).shl(62)
  scaled = high.add(Integer.from_int(Int(found.scaled & ((1 << 62) - 1))))
  expect scaled.shl(found.base) == model.units_in_all(block)
  true
}

test "a guess, good or bad, changes no answer" {
  block = samples.values(each(Mix.all), each(3, 11), 1)
  expected = fits(block)
  for guess in 0..=max_position - reach { expect fits(block, guess) == expected }
}

test "a subtotal is exact" (mix: Mix, count: u8, seed: Int) {
  _ = fits(samples.values(mix, count, seed))
}

test "any values are added exactly, or refused" (values: List<F64>) {
  _ = fits(values.first_items(max_block))
}

test "an ocean's values fit, in a block of any size" {
  values = samples.values(:ocean, max_block + 30, 1)[30..]
  for size in 0..=80 { expect fits(values[..size]) }
  expect fits(values)
}

test "zeros of either sign fit" {
  expect fits([0.0, -0.0])
  expect fits([-0.0, 1e300, 0.0])
}

const all_ones = 2.0.nextafter(0.0)

test "a window reaches just so far below the largest value, wherever that is" {
  size = each(2, 8, 9, 16, 17, 31, 75)
  sign = each(1.0, -1.0)
  for at in 0..size {
    var block = List.filled(size, sign * all_ones.ldexp(-reach))
    block[at] = all_ones
    expect fits(block)
    block[(at + 1) % size] = sign * all_ones.ldexp(-reach - 1)
    expect not fits(block)
  }
}

test "the fullest block overflows neither limb, at either end of the range" {
  sign = each(1.0, -1.0)
  largest = each(F64.max_value(), all_ones, all_ones.ldexp(reach - 1022))
  for below in 0..=reach {
    var block = List.filled(max_block, sign * largest.ldexp(-below))
    block[0] = sign * largest
    expect fits(block)
  }
}

test "infinities, NaN and subnormals are refused" {
  odd = each(F64.infinity(), F64.nan(), 5e-324, F64.smallest_normal().nextafter(0.0))
  others = each(0.0, F64.smallest_normal(), 1.0, F64.max_value())
  for at in 0..19 {
    var block = List.filled(19, others)
    block[at] = odd
    expect not fits(block)
    block[at] = -odd
    expect not fits(block)
  }
}
