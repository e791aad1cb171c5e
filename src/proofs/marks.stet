// The terms in which the comparison's loops are described.
part of marks

spec fn is_excessive(
  sheet: [u16],
  below: [u16],
  x: Int,
  y: Int,
  backward: fn(u16, u16, u16, u16) -> u16,
) -> Bool {
  backward(
    damage_at(sheet, x, y),
    damage_at(sheet, x - 1, y),
    damage_at(sheet, x, y - 1),
    damage_at(below, x, y),
  ) != 0
}

// Each of these three says what one list holds once some of a sheet's rows have been compared.

spec fn has_x_marks(words: [u32], before: [u32], first_line: Int, rows: Int, sheet: [u16]) -> Bool {
  words.size == before.size and every i, word in words {
    y = i % max_x_lines - first_line + 1
    if 1 <= y <= rows {
      every bit in 0..word_bits {
        x = i / max_x_lines * word_bits + bit
        has_bit32(word, bit) == (damage_at(sheet, x, y) != damage_at(sheet, x - 1, y))
      }
    } else {
      word == before[i]
    }
  }
}

spec fn has_y_marks(
  halves: [u16],
  before: [u16],
  z: Int,
  halves_done: Int,
  rows: Int,
  sheet: [u16],
) -> Bool {
  halves.size == before.size and every i, marks in halves {
    half = i / row_size - 2 * (z - 1)
    if 0 <= half < halves_done {
      has_y_moves(marks, half, rows, i % row_size, sheet)
    } else {
      marks == before[i]
    }
  }
}

spec fn has_y_moves(marks: u16, half: Int, rows: Int, x: Int, sheet: [u16]) -> Bool {
  every bit in 0..half_bits {
    y = half * half_bits + bit + 1
    has_bit(marks, bit) == (y <= rows and damage_at(sheet, x, y) != damage_at(sheet, x, y - 1))
  }
}

spec fn has_z_marks(
  halves: [u16],
  before: [u16],
  z: Int,
  rows: Int,
  sheet: [u16],
  below: [u16],
) -> Bool {
  z >= 1 and halves.size == before.size and every i, marks in halves {
    (x, y) = (i % row_size, i / (2 * row_size) + 1)
    is_changed = y <= rows
      and i / row_size % 2 == (z - 1) / half_bits
      and damage_at(sheet, x, y) != damage_at(below, x, y)
    marks == if is_changed { with_bit(before[i], (z - 1) % half_bits) } else { before[i] }
  }
}

spec fn with_bit(marks: u16, bit: Int) -> u16 {
  require 0 <= bit < half_bits

  marks +% (u16(1) << bit)
}

proof fn adds_bit(marks: u16, bit: Int) {
  require 0 <= bit < half_bits

  claim has_bit(marks, bit) or every k in 0..half_bits {
    has_bit(with_bit(marks, bit), k) == (k == bit or has_bit(marks, k))
  }

  claim u16(1) << bit == u16.wrap(1 << bit)
}

proof fn marks_are_changes(
  marks: Marks,
  before: Marks,
  block: Block,
  z: Int,
  sheet: [u16],
  below: [u16],
) {
  require 1 <= z <= word_bits, block.y.size <= word_bits, before.is_clear_from(block, z)
  require marks.x.size == 2 * max_x_lines, marks.y.size == halves_size, marks.z.size == halves_size
  require has_x_marks(marks.x, before.x, (z - 1) * block.y.size, block.y.size, sheet)
  require has_y_marks(marks.y, before.y, z, 2, block.y.size, sheet)
  require has_z_marks(marks.z, before.z, z, block.y.size, sheet, below)

  claim marks.is_clear_from(block, z + 1) and marks.adds_changes(before, block, z, sheet, below)

  rows = block.y.size

  prove every y in 1..=rows {
    every x in 0..row_size {
      every sheet_z in 1..=word_bits {
        marks.has(block, :z, x, y, sheet_z)
          == if sheet_z == z {
            damage_at(sheet, x, y) != damage_at(below, x, y)
          } else {
            before.has(block, :z, x, y, sheet_z)
          }
      }
    }
  } by {
    adds_bit(before.z[(2 * (y - 1) + (z - 1) / half_bits) * row_size + x], (z - 1) % half_bits)
  }
}

// Reading the marks back, a word for each line.

spec fn word_in(halves: [u16], index: Int, x: Int) -> u32 {
  joined(
    halves.get(2 * index * row_size + x) else 0,
    halves.get((2 * index + 1) * row_size + x) else 0,
  )
}

spec fn Marks.word(self, block: Block, moves: WordMoves, line: Int) -> u32 {
  if moves.axis is :x {
    return @x.get(moves.first / word_bits * max_x_lines + line) else 0
  }

  if block.x.size == 0 { return 0 }
  word_in(if moves.axis is :y { @y } else { @z }, line / block.x.size, 1 + line % block.x.size)
}

spec fn Marks.unmarked_word(self, block: Block, moves: WordMoves, line: Int) -> u32 {
  require moves.are_in_one_word()

  (~@word(block, moves, line) >> moves.first_bit()) & moves.all_bits()
}

// Says whether `word` has every bit of `fewest`, and none that `most` lacks.
spec fn is_between(fewest: u32, word: u32, most: u32) -> Bool {
  fewest & ~word == 0 and word & ~most == 0
}

spec fn are_between(
  ands: [[u16; row_size]; 2],
  halves: [u16],
  ors: [[u16; row_size]; 2],
  rows: Int,
) -> Bool {
  every i in 0..min(rows * row_size, halves.size) {
    (half, k) = (i / row_size % 2, i % row_size)
    is_between(ands[half][k], halves[i], ors[half][k])
  }
}

proof fn stays_between(fewest: u16, word: u16, most: u16, next: u16) {
  claim if word == next or is_between(fewest, word, most) {
    is_between(fewest & next, word, most | next)
  } by bits
}

proof fn halves_are_between(
  fewest: u32,
  a: u16,
  b: u16,
  low: u16,
  high: u16,
  c: u16,
  d: u16,
  most: u32,
) {
  require fewest & ~joined(a, b) == 0,
    is_between(a, low, c),
    is_between(b, high, d),
    is_between(0, joined(c, d), most)

  claim is_between(fewest, joined(low, high), most) by bits
}

proof fn line_is_in_word(marks: Marks, block: Block, moves: WordMoves, line: Int, bit: Int) {
  require block.has_sizes_in_limits(), moves.are_in_one_word(), 0 <= line, 0 <= bit < moves.count

  claim marks.has_on_line(block, moves.axis, line, moves.first + bit)
    == has_bit32(marks.word(block, moves, line), moves.first_bit() + bit)
  claim every word: u32 {
    has_bit32((word >> moves.first_bit()) & moves.all_bits(), bit)
      == has_bit32(word, moves.first_bit() + bit)
  }

  claim every fewest: u32 {
    every most: u32 {
      (word, k) = (marks.word(block, moves, line), moves.first_bit() + bit)
      if is_between(fewest, word, most) {
        if has_bit32(word, k) { has_bit32(most, k) } else { not has_bit32(fewest, k) }
      }
    }
  }

  prove line / block.y.size * block.y.size + line % block.y.size == line
}

proof fn unmarked_is_right(marks: Marks, block: Block, moves: WordMoves, line: Int) {
  require block.has_sizes_in_limits(), moves.are_in_one_word(), 0 <= line

  spec word = marks.unmarked_word(block, moves, line)
  claim word <= moves.all_bits()
  claim every bit in 0..moves.count {
    has_bit32(word, bit) != marks.has_on_line(block, moves.axis, line, moves.first + bit)
  }
}
