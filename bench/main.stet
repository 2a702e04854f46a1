// Times the heat budget of a quarter-degree ocean model, in each way that a model would total it.
// It needs 2.8 GB, all of it for the model's fields.
//
//     stet build bench/main.stet -o tmp/bench && tmp/bench
//
// On four cores of a Xeon with AVX-512, a pass over its 117 million cells takes about:
//
//     `sum` of the whole list                                                       24 ms
//     `accumulate_by` of a volume times a temperature                               50 ms
//     The model's own threads, with `add_all` for each row                          25 ms
//     The model's own threads, with `add` for each cell                             70 ms
//     A total for each column, by `sum`, if its cells are together                  35 ms
//     The same by `accumulate_by` or `add`, if its cells are a level apart          75 ms
//     The same with an accumulator for each column of a row, a level at a time     170 ms
//     The heat by exact products                                                   400 ms
//     The mean temperature of each column                                        1,000 ms
//
// The first three are about as fast as that machine can read memory. With only AVX2, each takes 20
// to 35 ms longer. unusual.stet times values that don't take the fast way.

import exact_sum { Accumulator, WideAccumulator }
import parallel

const width = 1440
const height = 1080
const depth = 75
const surface = width * height
const cells = surface * depth

// The model's own threads each take a band of the grid.
const bands = 24
const band_size = cells / bands

const default_rounds = 5

// Returns a number from 0 to 1 that looks random.
fn noise(seed: Int) -> F64 {
  scrambled = u64(seed) *% 0x9e37_79b9_7f4a_7c15
  hash = (scrambled ^ (scrambled >> 32)) *% 0xd6e8_feb8_6659_fd93
  F64(hash >> 11) / F64(1 << 53)
}

// Land has no volume. It lies in runs along a row, and widens with depth to a third of all cells.
fn volume_of(cell: Int) -> F64 {
  level = cell / surface
  place = cell % surface
  if noise(place / 90) < 0.26 + 0.002 * F64(level) { return 0.0 }
  2e15 * 1.1.powi(level) * (1.0 + F64(place / width) / F64(height))
}

// This gives heat contents from about 1e16 to 1e20, which are alike in neighbors.
fn temperature_of(cell: Int) -> F64 { 5.0 + F64(cell % width) / 100.0 + noise(cell) }

// This gives fluxes of either sign, from about 1e5 to 1e15.
fn warming_of(cell: Int) -> F64 {
  size = (1.0 + noise(cell)).ldexp((noise(cells + cell) * 33.0).to_int_clamped() + 17)
  (if noise(2 * cells + cell) < 0.5 { size } else { -size }) / (2e15 * 1.1.powi(cell / surface))
}

fn merged(accumulators: [Accumulator]) -> F64 {
  var whole = Accumulator.new()
  for own in accumulators { whole.merge(own) }
  whole.total()
}

fn by_rows(field: [F64]) -> F64 {
  merged(parallel.map(field.chunks(band_size).list(), band => {
    var own = Accumulator.new()
    for row in band.chunks(width) { own.add_all(row) }
    own
  }))
}

fn by_cells(field: [F64]) -> F64 {
  merged(parallel.map(field.chunks(band_size).list(), band => {
    var own = Accumulator.new()
    for value in band { own.add(value) }
    own
  }))
}

// Returns the sum of the columns' totals, so that a wrong one is likely to show.
fn by_columns(total_of: pure fn(Int) -> F64) -> F64 {
  exact_sum.sum(parallel.filled_by(surface, place => total_of(place)))
}

fn column_by_cells(field: [F64], place: Int) -> F64 {
  var column = Accumulator.new()
  for level in 0..depth { column.add(field[level * surface + place]) }
  column.total()
}

// Goes down a whole row of columns together, with an accumulator for each.
fn by_rows_of_columns(field: [F64]) -> F64 {
  var totals = List.filled(surface, 0.0)
  totals.parallel_chunks(width, (start, edit row) => {
    var columns = List.filled(row.size, Accumulator.new())
    for level in 0..depth {
      for x, edit column in columns { column.add(field[level * surface + start + x]) }
    }

    for x, column in columns { row[x] = column.total() }
  })

  exact_sum.sum(totals)
}

// Prints the median time, and the total.
fn report(name: Str, rounds: Int, work: fn() -> F64) {
  var times = List<Int>(), total = 0.0
  for _ in 0..rounds {
    start = Clock.monotonic()
    total = work()
    times.push((Clock.monotonic() - start).micros())
  }

  times.sort()
  ms = F64(times[rounds / 2]) / 1000.0
  Console.print("{ms.to_fixed(1).pad_start(6)} ms  {name}: {total}")
}

fn report_field(name: Str, rounds: Int, volume: [F64], temperature: [F64]) {
  field = parallel.filled_by(cells, cell => volume[cell] * temperature[cell])
  report("{name}, a list", rounds, () => exact_sum.sum(field))
  report("{name}, computed", rounds, () => {
    exact_sum.accumulate_by(cells, cell => volume[cell] * temperature[cell]).total()
  })

  report("{name}, rows", rounds, () => by_rows(field))
  report("{name}, cells", rounds, () => by_cells(field))

  // A column has a cell in each level, so its cells are far apart.
  report("{name}, computed columns", rounds, () => by_columns(place => {
    exact_sum.accumulate_by(depth, level => field[level * surface + place]).total()
  }))

  report("{name}, columns by cells", rounds, () => by_columns(at => column_by_cells(field, at)))
  report("{name}, rows of columns", rounds, () => by_rows_of_columns(field))

  // Some models keep each column's cells together instead.
  report("{name}, columns as lists", rounds, () => by_columns(place => {
    exact_sum.sum(field[place * depth..(place + 1) * depth])
  }))
}

fn report_products(rounds: Int, volume: [F64], temperature: [F64]) {
  report("heat, exact products", rounds, () => {
    exact_sum.accumulate_products_by(cells, cell => (volume[cell], temperature[cell])).total()
  })

  // A column of land has no mean, so it counts as zero.
  report("mean temperatures of columns", rounds, () => by_columns(place => {
    var heat = WideAccumulator.new(), water = Accumulator.new()
    for cell in place..cells by surface {
      heat.add_product(volume[cell], temperature[cell])
      water.add(volume[cell])
    }

    if volume[place] == 0.0 { 0.0 } else { heat.divided_by(water) }
  }))
}

fn main() -> u8 {
  rounds = match Env.args() {
    [] => default_rounds
    [count] if count.to_int() is some(asked) and asked >= 1 => asked
    else => {
      Log.line("usage: bench [ROUNDS]")
      return 2
    }
  }

  volume = parallel.filled_by(cells, cell => volume_of(cell))
  report_field("heat", rounds, volume, parallel.filled_by(cells, cell => temperature_of(cell)))
  report_field("flux", rounds, volume, parallel.filled_by(cells, cell => warming_of(cell)))
  report_products(rounds, volume, parallel.filled_by(cells, cell => temperature_of(cell)))
  0
}
