// Makes values for the tests to add.

import random

pub type Mix =
  | any_finite
  | nearby
  | one_exponent
  | tiny
  | huge
  | half_zeros
  | cancelling
  | ocean
  | drifting
  | rare_strays

pub fn values(mix: Mix, count: Size, seed: Int) -> List<F64> {
  var rng = random.new(seed)
  center = rng.between(40, 2000)
  var made = List.filled_by(count, at => match mix {
    :any_finite | :cancelling => with_exponent(edit rng, 0, 2046)
    :nearby => with_exponent(edit rng, center - 40, center + 40)
    :one_exponent => with_exponent(edit rng, center, center).abs()
    :tiny => with_exponent(edit rng, 0, 2)
    :huge => with_exponent(edit rng, 2036, 2046)
    :half_zeros => with_exponent(edit rng, 0, 60) * F64(rng.below(2))
    :ocean => with_exponent(edit rng, center - 17, center + 17) * F64(min(at / 30 % 3, 1))
    :drifting => with_exponent(edit rng, center + at / 50 % 40, center + at / 50 % 40 + 6)
    :rare_strays => {
      spread = if rng.below(300) == 0 { 40 } else { 20 }
      with_exponent(edit rng, center - spread, center + spread)
    }
  })

  // All but a few subnormals cancel, so a bit that's lost anywhere shows in the total.
  if mix is :cancelling {
    half = max(count - 3, 0) / 2
    for i in 0..half { made[half + i] = -made[i] }
    for i in 2 * half..count { made[i] = with_exponent(edit rng, 0, 0) }
    rng.shuffle(edit made)
  }

  made
}

// Returns pairs of factors. Where the values would cancel, so do the products.
pub fn pairs(mix: Mix, count: Size, seed: Int) -> List<(F64, F64)> {
  left = values(mix, count, seed)
  right = if mix is :cancelling { left.map(a => a.abs()) } else { values(mix, count, ~seed) }
  List.filled_by(count, at => (left[at], right[at]))
}

// Returns a double of either sign, whose biased exponent is from low to high.
fn with_exponent(edit rng: random.Rng, low: Int, high: Int) -> F64 {
  exponent = u64(low + rng.below(high - low + 1))
  F64.from_bits((rng.next() & 0x800f_ffff_ffff_ffff) | (exponent << 52))
}
