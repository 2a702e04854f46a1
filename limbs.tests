import big { Integer }
import sim
import tasks
import ./model

const max_addend = (1 << 53) - 1

fn Limbs.integer(self) -> Integer { model.number_in(@row) }

fn repeated<top>(addend: Addend, shift: Shift<top>, times: Int) -> Limbs<top> {
  var limbs = Limbs<top>.zero()
  for _ in 0..times { limbs.add(addend, shift) }
  limbs
}

type Step<top> = add(Addend, Shift<top>) | settle | negate | save | merge_saved

fn after<top>(take limbs: Limbs<top>, step: Step<top>, saved: Limbs<top>) -> Limbs<top> {
  match step {
    :add(addend, shift) => limbs.add(addend, shift)
    :settle => limbs.settle()
    :negate => limbs.negate()
    :save => {}
    :merge_saved => limbs.merge(saved)
  }

  limbs
}

fn check_steps<top>(steps: [Step<top>]) {
  var limbs = Limbs<top>.zero(), saved = Limbs<top>.zero()
  for step in steps {
    before = limbs.integer()
    expected = match step {
      :add(addend, shift) => before.add(Integer.from_int(addend).shl(shift))
      :settle | :save => before
      :negate => before.neg()
      :merge_saved => before.add(saved.integer())
    }

    if not (expected.shr(32 * top).to_int() is some(high) and -1 << 61 <= high <= 1 << 61) {
      sim.allow_panics(1)
      expect tasks.isolated(
        () => after(after(limbs, step, saved), :settle, saved)
      ) fails tasks.StopReport { .. }
      return
    }

    limbs = after(limbs, step, saved)
    if step is :save { saved = limbs }
    if step is :settle { expect limbs.row[..top].all(limb => 0 <= limb < 1 << 32) }
    expect limbs.integer() == expected
  }
}

test "limbs agree with a big integer, and panic once it's out of range" (
  steps: List<Step<plain_top>>,
) {
  check_steps(steps)
}

test "so do wide limbs" (steps: List<Step<wide_top>>) { check_steps(steps) }

// Generated steps found this way to the limit, but they seldom get so far.
test "merging saved copies over and over reaches the limit" {
  var steps: List<Step<plain_top>> = [:add(-352699, 2078)]
  for _ in 0..60 { steps.extend([:save, :merge_saved, :merge_saved]) }
  check_steps(steps)
}

// At an offset of 31 bits, nearly all of an addend lands in one limb.
test "carries are settled before the largest addends can overflow a limb" {
  addend = each(max_addend, -max_addend)
  shift = each(0, 31, 1055, 2079)
  times = each(2047, 2048, 2049, 10_000)
  expected = Integer.from_int(addend).shl(shift).mul_int(times)
  expect repeated<plain_top>(addend, shift, times).integer() == expected
}

test "rows that are as full as they can get still merge, negate and take more" {
  addend = each(max_addend, -max_addend)
  full = repeated<plain_top>(addend, 31, 2 * max_pending)
  var limbs = copy full
  limbs.merge(full)
  for _ in 0..max_pending { limbs.add(addend, 31) }
  limbs.negate()
  limbs.add(-addend, 31)
  expect limbs.integer() == Integer.from_int(-addend).shl(31).mul_int(5 * max_pending + 1)
}

fn largest_double_doubled(addend: Addend, times: Size) -> PlainLimbs {
  var limbs = repeated<plain_top>(addend, 2045, 1)
  for _ in 0..times { limbs.merge(copy limbs) }
  limbs
}

test "there's room for 2^75 of the largest double, and beyond that it panics" {
  addend = each(max_addend, -max_addend)
  expect largest_double_doubled(addend, 75).integer() == Integer.from_int(addend).shl(2045 + 75)

  sim.allow_panics(1)
  expect tasks.isolated(() => largest_double_doubled(addend, 76)) fails tasks.StopReport { .. }
}

test "wide limbs have room for 2^89 of the largest product, and beyond that they panic" {
  sign = each(1, -1)
  var limbs = WideLimbs.zero()
  limbs.add_i128(i128(sign * max_addend) * max_addend, 2 * 2045)
  for _ in 0..89 { limbs.merge(copy limbs) }
  expect limbs.integer() == Integer.from_int(sign * max_addend).mul_int(max_addend).shl(4090 + 89)

  sim.allow_panics(1)
  expect tasks.isolated(() => after(limbs, :merge_saved, limbs)) fails tasks.StopReport { .. }
}

test "widening loses nothing, from a row with carries waiting or a full top limb" {
  addend = each(max_addend, -max_addend)
  for plain in [repeated<plain_top>(addend, 31, max_pending), largest_double_doubled(addend, 75)] {
    expect widened(plain).integer() == plain.integer().shl(1074)
  }
}

type Position = Int where 0 <= it <= doubles.max_position

// The multiple has to be exact if it fits, and refused if it doesn't.
fn check_multiple(wide: WideLimbs, significand: Addend, position: Position) {
  product = wide.integer().mul_int(significand).shl(position)
  expected = product.shr(1074)
  if expected.shl(1074) != product {
    expect multiplied(wide, significand, position) fails :too_fine
  } else if expected.shr(32 * wide_top).to_int() is some(high) and -1 << 61 <= high <= 1 << 61 {
    expect multiplied(wide, significand, position).integer() == expected
  } else {
    expect multiplied(wide, significand, position) fails :too_large
  }
}

test "a multiple agrees with a big integer, or is refused if it doesn't fit" (
  terms: List<(Addend, Shift<wide_top>)>,
  significand: Addend,
  position: Position,
) {
  var wide = WideLimbs.zero()
  for (addend, shift) in terms { wide.add(addend, shift) }
  check_multiple(wide, significand, position)
}

test "so does one of limbs whose carries are waiting, at every position" {
  wide = repeated<wide_top>(each(max_addend, -max_addend), each(31, 4191), max_pending)
  for position in 0..=doubles.max_position { check_multiple(wide, max_addend, position) }
}

test "a multiple can use the lowest bit of the row, and none below it" {
  sign = each(1, -1)
  wide = repeated<wide_top>(3 * sign, 40, 1)
  expect multiplied(wide, 1 << 52, 1074 - 92).integer() == Integer.from_int(3 * sign)
  expect multiplied(wide, 1 << 52, 1074 - 93) fails :too_fine
}

// Returns the highest or the lowest number that a wide row can hold.
fn fullest(sign: Int) -> WideLimbs {
  var row = [if sign > 0 { limb_mask } else { 0 }; wide_top + 1]
  row[wide_top] = sign * max_top
  Limbs { row, pending: 0 }
}

test "a multiple can fill the top limb, and no more" {
  full = fullest(each(1, -1))
  expect multiplied(full, 1, 1074).integer() == full.integer()
  expect multiplied(full, 2, 1074) fails :too_large
  expect multiplied(full, each(max_addend, -max_addend), doubles.max_position) fails :too_large

  // Zero is nearer to the lowest number than to the highest.
  expect multiplied(fullest(-1), -1, 1074).integer() == fullest(-1).integer().neg()
  expect multiplied(fullest(1), -1, 1074) fails :too_large
}
