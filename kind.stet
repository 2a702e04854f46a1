// The rule for infinities and NaN, which limbs can't hold.

import ./doubles

// What a value or a sum is. A sum of finite values is `finite`, even if it will round to infinity.
pub type Kind = finite | plus_infinity | minus_infinity | nan

pub fn kind_of(value: F64) -> Kind {
  claim (result == :nan) == value.is_nan()
  claim (result == :plus_infinity) == (value == F64.infinity())
  claim (result == :minus_infinity) == (value == -F64.infinity())

  if value.is_finite() { return :finite }
  if value.is_nan() { return :nan }
  if value > 0.0 { :plus_infinity } else { :minus_infinity }
}

// Returns the infinity or the NaN that's of this kind.
pub fn value_of(kind: Kind) -> F64 {
  require kind != :finite

  if kind == :nan { return F64.nan() }
  if kind == :plus_infinity { F64.infinity() } else { -F64.infinity() }
}

// A product of finite factors is `finite`, even if it's too large for a double.
pub fn kind_of_product(a: F64, b: F64) -> Kind {
  claim result == product_by_the_rule(a, b)

  if a.is_finite() and b.is_finite() { return :finite }
  if a.is_nan() or b.is_nan() or min(doubles.significand_of(a), doubles.significand_of(b)) == 0 {
    return :nan
  }

  if (a.bits() ^ b.bits()) < doubles.sign_bit { :plus_infinity } else { :minus_infinity }
}

pub table kind_of_sum(a: Kind, b: Kind) -> Kind {
  :finite         | _               => b
  _               | :finite         => a
  :plus_infinity  | :plus_infinity  => :plus_infinity
  :minus_infinity | :minus_infinity => :minus_infinity
  _               | _               => :nan
}

pub table kind_of_negation(kind: Kind) -> Kind {
  :plus_infinity  => :minus_infinity
  :minus_infinity => :plus_infinity
  :finite or :nan => kind
}

// The kind of the sum of the first `count` values.
pub spec fn kind_of_all(values: [F64], count: Int) -> Kind {
  if 1 <= count <= values.size {
    kind_of_sum(kind_of_all(values, count - 1), kind_of(values[count - 1]))
  } else {
    :finite
  }
}

// The rule as README.md states it. This calls nothing above.
pub spec fn kind_by_the_rule(values: [F64]) -> Kind {
  has_plus = values.any(value => value == F64.infinity())
  has_minus = values.any(value => value == -F64.infinity())
  if values.any(value => value.is_nan()) or (has_plus and has_minus) { return :nan }
  if has_plus { :plus_infinity } else if has_minus { :minus_infinity } else { :finite }
}

// The rule for a product, as README.md states it. This calls nothing above either.
pub spec fn product_by_the_rule(a: F64, b: F64) -> Kind {
  if a.is_nan() or b.is_nan() { return :nan }
  if a.abs() != F64.infinity() and b.abs() != F64.infinity() { return :finite }
  if a == 0.0 or b == 0.0 { return :nan }
  if (a < 0.0) == (b < 0.0) { :plus_infinity } else { :minus_infinity }
}

pub spec fn products_by_the_rule(pairs: [(F64, F64)]) -> Kind {
  has_plus = pairs.any(pair => product_by_the_rule(pair.0, pair.1) == :plus_infinity)
  has_minus = pairs.any(pair => product_by_the_rule(pair.0, pair.1) == :minus_infinity)
  has_nan = pairs.any(pair => product_by_the_rule(pair.0, pair.1) == :nan)
  if has_nan or (has_plus and has_minus) { return :nan }
  if has_plus { :plus_infinity } else if has_minus { :minus_infinity } else { :finite }
}

// Subtracting a sum counts each of its infinities as the opposite one.
pub proof fn negating_follows_the_rule(values: [F64]) {
  claim kind_of_negation(kind_by_the_rule(values)) == kind_by_the_rule(values.map(value => -value))
}

// Neither order nor grouping matters.
claim every a: Kind, b: Kind { kind_of_sum(a, b) == kind_of_sum(b, a) }

claim every a: Kind, b: Kind, c: Kind {
  kind_of_sum(kind_of_sum(a, b), c) == kind_of_sum(a, kind_of_sum(b, c))
}

// A value that isn't finite can never be hidden by what's added later.
claim every a: Kind, b: Kind {
  (kind_of_sum(a, b) == :finite) == (a == :finite and b == :finite)
}

pub proof fn zeros_keep_the_kind(values: [F64], start: Int, end: Int) {
  require 0 <= start <= end <= values.size, every at in start..end { values[at] == 0.0 }
  claim kind_of_all(values, end) == kind_of_all(values, start)

  if end > start { zeros_keep_the_kind(values, start, end - 1) }
}
