// Why a stretch can be measured from the bits of a word.
part of stretches

proof fn leading_zeros_measure(flat: Int, same: u32, steps: Steps) {
  require same <= steps.all_bits()

  spec breaks = same ^ steps.all_bits()
  spec last = breaks.leading_zeros() - (32 - steps.count)
  claim 0 <= last <= steps.count
    and length_after(flat, same, steps.count) == if breaks == 0 { flat + last } else { last }

  top_bits_are_same(same, steps)
  start = steps.count - last
  prove every n in start..=steps.count {
    length_after(flat, same, n) == length_after(flat, same, start) + n - start
  }
}

proof fn top_bits_are_same(same: u32, steps: Steps) {
  require same <= steps.all_bits()

  spec breaks = same ^ steps.all_bits()
  spec start = 32 - breaks.leading_zeros()
  claim 0 <= start <= steps.count and (start == 0) == (breaks == 0)
  claim every k in 0..32 {
    if k < steps.count and k >= start - 1 { has_bit32(same, k) == (k >= start) }
  } by bits
}

// A line's length after the first `count` of one word's steps.
spec fn length_over(
  flat: Int,
  marked: Marks,
  block: Block,
  steps: Steps,
  line: Int,
  count: Int,
) -> Int {
  require block.has_sizes_in_limits()

  if count <= 0 { return flat }
  if marked.has_on_line(block, steps.axis, line, steps.first + count - 1) { return 0 }
  length_over(flat, marked, block, steps, line, count - 1) + 1
}

// A range has at most 2^32 values, so the low 32 bits are the whole of a length.
spec fn has_lengths(
  flat: Packed,
  before: Packed,
  marked: Marks,
  block: Block,
  axis: Axis,
  index: Int,
) -> Bool {
  require block.has_sizes_in_limits()

  every line in 0..block.lines(axis) {
    u32.wrap(flat.get(line))
      == u32.wrap(length_at(before.get(line), marked, block, axis, line, index))
  }
}

proof fn word_has_length(
  flat: Int,
  same: u32,
  marked: Marks,
  block: Block,
  steps: Steps,
  line: Int,
) {
  require block.has_sizes_in_limits()
  require every bit in 0..steps.count {
    has_bit32(same, bit) != marked.has_on_line(block, steps.axis, line, steps.first + bit)
  }

  claim every n in 0..=steps.count {
    length_after(flat, same, n) == length_over(flat, marked, block, steps, line, n)
  }
}

proof fn shortcuts_hold(flat: Int, marked: Marks, block: Block, steps: Steps, line: Int) {
  require block.has_sizes_in_limits()

  claim if every bit in 0..steps.count {
    not marked.has_on_line(block, steps.axis, line, steps.first + bit)
  } {
    every n in 0..=steps.count { length_over(flat, marked, block, steps, line, n) == flat + n }
  }

  claim every bit in 0..32 { has_bit32(steps.all_bits(), bit) == (bit < steps.count) }
  claim if marked.has_on_line(block, steps.axis, line, steps.first + steps.count - 1) {
    length_over(flat, marked, block, steps, line, steps.count) == 0
  }
}

proof fn carries_on(
  first: Int,
  so_far: Int,
  marked: Marks,
  block: Block,
  steps: Steps,
  line: Int,
  count: Int,
) {
  require block.has_sizes_in_limits(),
    count >= 0,
    steps.first > Int(block.span(steps.axis).start == 0)
  require u32.wrap(so_far)
    == u32.wrap(length_at(first, marked, block, steps.axis, line, steps.first - 1))

  claim u32.wrap(length_over(so_far, marked, block, steps, line, count))
    == u32.wrap(length_at(first, marked, block, steps.axis, line, steps.first + count - 1))

  if count > 0 {
    carries_on(first, so_far, marked, block, steps, line, count - 1)
  }
}
