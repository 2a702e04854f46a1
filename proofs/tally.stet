// Why a block that's gathered from strips holds what their pieces do.

part of tally

// Whether a block's first `count` places have what follows the first `done` values of each strip.
spec fn has_pieces(block: [F64], count: Int, values: [F64], length: Int, done: Int) -> Bool {
  every at in 0..count {
    from = at / computed_piece * length + done + at % computed_piece
    at < block.size and 0 <= from < values.size and identical(block[at], values[from])
  }
}

proof fn pieces_make_a_block(block: [F64], strips: Int, values: [F64], length: Int, done: Int) {
  require 0 <= strips <= computed_strips, block.size == computed_block
  require 0 <= done, done + computed_piece <= length, computed_strips * length <= values.size
  require has_pieces(block, computed_block, values, length, done)
  claim held_between(block, 0, strips * computed_piece)
    == held_in_strips(values, strips, length, done, done + computed_piece)

  if strips > 0 {
    to = (strips - 1) * computed_piece
    pieces_make_a_block(block, strips - 1, values, length, done)
    held.copies_agree(block, to, values, (strips - 1) * length + done, computed_piece)
    held.runs_join(block, 0, to, to + computed_piece)
  }
}
