// Checks the heat budget of a made-up ocean, with plain sums and with exact ones.

import exact_sum { Accumulator }
import parallel

const default_cells = 100_000_000

// The joules that it takes to warm a cubic metre of sea water by one kelvin.
const heat_capacity = 4.1e6

// A cell's heat anomaly in joules. It's up to 4 K either way, in up to a cubic kilometre of water.
fn made_up_heat(cell: Int) -> F64 {
  scrambled = u64(cell) *% 0x9e37_79b9_7f4a_7c15
  hash = (scrambled ^ (scrambled >> 32)) *% 0xd6e8_feb8_6659_fd93
  kelvin = F64(hash >> 11).ldexp(-50) - 4.0
  cubic_metres = F64(1 << (15 + cell % 16))
  kelvin * heat_capacity * cubic_metres
}

fn plain_sum(values: [F64]) -> F64 {
  var total = 0.0
  for value in values { total += value }
  total
}

// Shares out the cells as a model with this many threads would.
fn print_totals(heat: [F64], threads: Int) {
  shares = heat.chunks(heat.size.ceil_div(threads)).list()
  plain = plain_sum(parallel.map(shares, share => plain_sum(share)))

  filled = parallel.map(shares, share => {
    var own = Accumulator.new()
    own.add_all(share)
    own
  })

  var exact = Accumulator.new()
  for own in filled { exact.merge(own) }
  Console.print("{threads.with_noun("thread", "threads")}: plain {plain}, exact {exact.total()}")
}

// The currents move all of the water, and a bug loses a quarter of a joule.
fn print_leak(edit heat: [F64]) {
  plain_before = plain_sum(heat)
  exact_before = exact_sum.accumulate(heat)

  heat[0] -= 0.25
  heat.reverse()

  var change = exact_sum.accumulate(heat)
  change.subtract(exact_before)
  Console.print("A leak of 0.25 J: plain {plain_sum(heat) - plain_before}, exact {change.total()}")
}

fn cells_asked_for() -> Size? {
  match Env.args() {
    [] => default_cells
    [count] if count.to_int() is some(cells) and cells >= 1 => Size.of(cells)
    else => none
  }
}

fn main() -> u8 {
  cells = cells_asked_for() else {
    Log.line("usage: demo [CELLS], where CELLS is at least 1, and each takes 8 bytes")
    return 2
  }

  var heat = parallel.filled_by(cells, cell => made_up_heat(cell))
  start = Clock.monotonic()
  total = exact_sum.sum(heat)
  elapsed = Clock.monotonic() - start
  Console.print("Summed {cells.with_commas()} cells in {elapsed.ms()} ms: {total} J")

  for threads in [1, 2, 4, 64] { print_totals(heat, threads) }
  print_leak(edit heat)
  0
}
