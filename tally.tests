import ./plain { holds_all_of }

const infinity = F64.infinity()

fn through_bins(values: [F64]) -> Tally {
  var tally = Tally.new()
  tally.add_binned(1, values.size, 0, values.size, at => values[at])
  tally
}

test "bins that fill up lose nothing" {
  magnitude = each(F64.max_value(), 2.0.nextafter(0.0), 1.0, F64.smallest_normal().nextafter(0.0))
  values = List.filled(10_002, magnitude * each(1.0, -1.0))
  expect holds_all_of(through_bins(values), values)
}

test "an exponent's four bins go in together, however full each one is" {
  magnitude = each(F64.max_value(), 2.0.nextafter(0.0), F64.smallest_normal().nextafter(0.0))
  pair = [magnitude * each(1.0, -1.0), magnitude * each(1.0, -1.0)]
  var values = List.filled_by(2 * 1024, at => pair[at % 2])
  for _ in 0..each(0, 1, 1024) { values.extend([-pair[0], -pair[1]]) }
  expect holds_all_of(through_bins(values), values)
}

test "every bin is poured into the right place" {
  sign = each(1.0, -1.0)
  values = List.filled_by(3 * 2098, i => (sign * 1.7).ldexp(i / 3 - 1074))
  expect holds_all_of(through_bins(values), values)
}

test "bins follow the rule for infinities and NaN" {
  var values = List.filled(10, 1.0)
  values[each(0, 1, 9)] = each(infinity, -infinity, F64.nan())
  values[each(2, 3)] = each(1.0, infinity, -infinity)
  expect holds_all_of(through_bins(values), values)
}
