// Adds the doubles on standard input in every way that a caller can, for test/every_call.py.

import exact_sum { Accumulator }
import io
import parallel

const bands = 5

// Each limit in the package has a width here on either side of it.
const widths = [1, 3, 7, 8, 9, 17, 75, 79, 80, 81, 129, 1023, 1024, 1025, 4095, 4096, 5000]

// Prints the total, then the total of what that rounded off, and so on. That shows every bit.
fn print_sum(name: Str, unrounded: Accumulator) {
  var rest = copy unrounded, line = "{name}:"
  loop {
    total = rest.total()
    line.add(" {total.bits()}")
    if total == 0.0 or not total.is_finite() { break }
    rest.add(-total)
  }

  Console.print(line)
}

fn on_own_threads(values: [F64], add_band: pure fn(edit Accumulator, [F64])) -> Accumulator {
  filled = parallel.map(values.chunks(values.size.ceil_div(bands)).list(), band => {
    var own = Accumulator.new()
    add_band(edit own, band)
    own
  })

  var whole = Accumulator.new()
  for own in filled { whole.merge(own) }
  whole
}

fn computed(values: [F64]) -> Accumulator { exact_sum.accumulate_by(values.size, at => values[at]) }

fn print_whole(values: [F64]) {
  Console.print("sum: {exact_sum.sum(values).bits()}")
  print_sum("accumulate", exact_sum.accumulate(values))
  print_sum("accumulate_by", computed(values))
  print_sum("add", on_own_threads(values, (edit own, band) => {
    for value in band { own.add(value) }
  }))

  for width in widths {
    print_sum("add_all {width}", on_own_threads(values, (edit own, band) => {
      for row in band.chunks(width) { own.add_all(row) }
    }))
  }

  var taken = Accumulator.new()
  taken.subtract(exact_sum.accumulate_by(values.size, at => -values[at]))
  print_sum("subtract", taken)
}

// A short sum is rounded in its own way, so this totals the first few columns of each width.
fn print_columns(values: [F64]) {
  for width in widths {
    columns = values.first_items(20 * width).chunks(width).list()
    summed = parallel.map(columns, column => "{exact_sum.sum(column).bits()}")
    by_index = parallel.map(columns, column => "{computed(column).total().bits()}")
    Console.print("columns by sum {width}: {summed.join(" ")}")
    Console.print("columns by accumulate_by {width}: {by_index.join(" ")}")
  }
}

fn main() {
  input = io.read_stdin()
  values = input.chunks(8).map(bytes => F64.from_bits(bytes.le64(0) else panic("a double is cut")))
  print_whole(values)
  print_columns(values)
}
