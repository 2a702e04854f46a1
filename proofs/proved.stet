// Why a mean that's rounded once lies between its values.

part of proved

// Doubles are in the order of the units that they stand for.
proof fn order_is_in_units(a: F64, b: F64) {
  require not a.is_nan(), not b.is_nan()
  claim (a <= b) == (units_in(a.bits()) <= units_in(b.bits()))

  (size_a, size_b) = (Int(a.bits()) % (1 << 63), Int(b.bits()) % (1 << 63))
  if size_a != size_b { magnitudes_rise(min(size_a, size_b), max(size_a, size_b)) }
}

spec fn weight_in(weights: [F64]) -> Int { weights.sum(weight => units_in_finite(weight)) }

proof fn heat_is_between(weights: [F64], values: [F64], low: F64, high: F64) {
  require weights.size == values.size, are_finite(weights), are_finite(values)
  require every weight in weights { weight > 0.0 }
  require every value in values { low <= value <= high }
  claim weight_in(weights) >= weights.size
  claim units_in(low.bits()) * weight_in(weights) <= heat_in(weights, values)
  claim heat_in(weights, values) <= units_in(high.bits()) * weight_in(weights)

  if values.size > 0 {
    last = values.size - 1
    heat_is_between(weights[..last], values[..last], low, high)
    order_is_in_units(weights[last], 0.0)
    weight = units_in_finite(weights[last])
    value = units_in_finite(values[last])
    prove weight_in(weights) == weight_in(weights[..last]) + weight
    mul_monotonic(units_in(low.bits()), value, weight)  // One step for each bound.
    mul_monotonic(value, units_in(high.bits()), weight)
  }
}

// Rounding never takes a ratio past a double.
proof fn rounding_stops_at(bound: Int, dividend: Int, divisor: Int, bits: Int) {
  require 0 <= bound <= 0x7ff << 52, divisor > 0, is_nearest_ratio(dividend, divisor, bits)
  claim if dividend >= magnitude_in(bound) * divisor { magnitude_in(bits) >= magnitude_in(bound) }
  claim if dividend <= magnitude_in(bound) * divisor { magnitude_in(bits) <= magnitude_in(bound) }

  if bits < bound {
    magnitudes_rise(bits, bound)
    mul_monotonic(magnitude_in(bits) + magnitude_in(bits + 1), 2 * magnitude_in(bound) - 1, divisor)
  }

  if bits > bound {
    if bits - 1 > bound { magnitudes_rise(bound, bits - 1) }
  }
}

proof fn mean_stops_at(bound: F64, heat: Int, weight: Int, mean: F64) {
  spec bits = mean.bits() - if heat < 0 { 1 << 63 } else { 0 }

  require not bound.is_nan(), weight > 0, is_nearest_ratio(heat.abs(), weight, bits)

  claim if heat >= units_in(bound.bits()) * weight { mean >= bound }
  claim if heat <= units_in(bound.bits()) * weight { mean <= bound }

  size = Int(bound.bits()) % (1 << 63)
  rounding_stops_at(size, heat.abs(), weight, bits)
  order_is_in_units(bound, mean)
  order_is_in_units(mean, bound)  // This is the same step, for an upper bound.
}
