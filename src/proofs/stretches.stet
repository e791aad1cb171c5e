// Why a stretch can be measured from the bits of a word.
part of stretches

proof fn leading_zeros_measure(flat: Int, same: u32, moves: WordMoves) {
  require same <= moves.all_bits()

  spec breaks = same ^ moves.all_bits()
  spec last = breaks.leading_zeros() - (32 - moves.count)
  claim 0 <= last <= moves.count
    and length_after(flat, same, moves.count) == if breaks == 0 { flat + last } else { last }

  top_bits_are_same(same, moves)
  start = moves.count - last
  prove every n in start..=moves.count {
    length_after(flat, same, n) == length_after(flat, same, start) + n - start
  }
}

proof fn top_bits_are_same(same: u32, moves: WordMoves) {
  require same <= moves.all_bits()

  spec breaks = same ^ moves.all_bits()
  spec start = 32 - breaks.leading_zeros()
  claim 0 <= start <= moves.count and (start == 0) == (breaks == 0)
  claim every k in 0..32 {
    if k < moves.count and k >= start - 1 { has_bit32(same, k) == (k >= start) }
  } by bits
}

// A line's length after the first `count` of one word's moves.
spec fn length_over(
  flat: Int,
  marked: Marks,
  block: Block,
  moves: WordMoves,
  line: Int,
  count: Int,
) -> Int {
  require block.has_sizes_in_limits()

  if count <= 0 { return flat }
  if marked.has_on_line(block, moves.axis, line, moves.first + count - 1) { return 0 }
  length_over(flat, marked, block, moves, line, count - 1) + 1
}

// A range has at most 2^32 values, so the low 32 bits are the whole of a length.
spec fn has_lengths(
  flat: Packed,
  before: Packed,
  marked: Marks,
  block: Block,
  axis: Axis,
  index: Int,
) -> Bool {
  require block.has_sizes_in_limits()

  every line in 0..block.lines(axis) {
    u32.wrap(flat.get(line))
      == u32.wrap(length_at(before.get(line), marked, block, axis, line, index))
  }
}

proof fn word_has_length(
  flat: Int,
  same: u32,
  marked: Marks,
  block: Block,
  moves: WordMoves,
  line: Int,
) {
  require block.has_sizes_in_limits()
  require every bit in 0..moves.count {
    has_bit32(same, bit) != marked.has_on_line(block, moves.axis, line, moves.first + bit)
  }

  claim every n in 0..=moves.count {
    length_after(flat, same, n) == length_over(flat, marked, block, moves, line, n)
  }
}

proof fn shortcuts_hold(flat: Int, marked: Marks, block: Block, moves: WordMoves, line: Int) {
  require block.has_sizes_in_limits()

  claim if every bit in 0..moves.count {
    not marked.has_on_line(block, moves.axis, line, moves.first + bit)
  } {
    every n in 0..=moves.count { length_over(flat, marked, block, moves, line, n) == flat + n }
  }

  claim every bit in 0..32 { has_bit32(moves.all_bits(), bit) == (bit < moves.count) }
  claim if marked.has_on_line(block, moves.axis, line, moves.first + moves.count - 1) {
    length_over(flat, marked, block, moves, line, moves.count) == 0
  }
}

proof fn carries_on(
  first: Int,
  so_far: Int,
  marked: Marks,
  block: Block,
  moves: WordMoves,
  line: Int,
  count: Int,
) {
  require block.has_sizes_in_limits(),
    count >= 0,
    moves.first > Int(block.span(moves.axis).start == 0)
  require u32.wrap(so_far)
    == u32.wrap(length_at(first, marked, block, moves.axis, line, moves.first - 1))

  claim u32.wrap(length_over(so_far, marked, block, moves, line, count))
    == u32.wrap(length_at(first, marked, block, moves.axis, line, moves.first + count - 1))

  if count > 0 {
    carries_on(first, so_far, marked, block, moves, line, count - 1)
  }
}
