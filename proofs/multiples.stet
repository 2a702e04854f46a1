// Why any multiple of a plain sum fits.

part of exact_sum

proof fn plain_multiples_fit(plain: Accumulator, factor: F64) {
  spec exact = plain.held().in_fine_units().units * units_in_finite(factor)
  claim exact % (1 << units_shift) == 0
  claim limbs.has_room_for(exact / (1 << units_shift), limbs.wide_top)

  limbs.lower_is_bounded(plain.tally.units, limbs.plain_top)
  held.block_is_a_list(plain.batch, plain.waiting)
  doubles.sums_are_bounded(plain.batch, plain.waiting)
  doubles.units_are_bounded(factor)
  prove plain.held().units.abs() <= 1 << 2174
  small_products_fit(plain.held().units, units_in_finite(factor))
  prove exact == plain.held().units * units_in_finite(factor) * (1 << units_shift)
}

proof fn small_products_fit(units: Int, factor: Int) {
  require units.abs() <= 1 << 2174, factor.abs() <= 1 << 2098
  claim limbs.has_room_for(units * factor, limbs.wide_top)

  mul_monotonic(units.abs(), 1 << 2174, factor.abs())
  prove (units * factor).abs() == units.abs() * factor.abs()
}
