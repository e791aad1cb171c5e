// The terms in which the comparison's loops are described.
part of marks

spec fn is_excessive(
  sheet: [u16],
  below: [u16],
  x: Int,
  y: Int,
  backward: fn(u16, u16, u16, u16) -> u16,
) -> Bool {
  backward(
    damage_at(sheet, x, y),
    damage_at(sheet, x - 1, y),
    damage_at(sheet, x, y - 1),
    damage_at(below, x, y),
  ) != 0
}

// Each of these three says what one list holds once some of a sheet's rows have been compared.

spec fn has_x_marks(words: [u32], before: [u32], first_line: Int, rows: Int, sheet: [u16]) -> Bool {
  words.size == before.size and every i, word in words {
    y = i % max_x_lines - first_line + 1
    if 1 <= y <= rows {
      every bit in 0..word_bits {
        x = i / max_x_lines * word_bits + bit
        has_bit32(word, bit) == (damage_at(sheet, x, y) != damage_at(sheet, x - 1, y))
      }
    } else {
      word == before[i]
    }
  }
}

spec fn has_y_marks(
  halves: [u16],
  before: [u16],
  z: Int,
  halves_done: Int,
  rows: Int,
  sheet: [u16],
) -> Bool {
  halves.size == before.size and every i, marks in halves {
    half = i / row_size - 2 * (z - 1)
    if 0 <= half < halves_done {
      has_y_steps(marks, half, rows, i % row_size, sheet)
    } else {
      marks == before[i]
    }
  }
}

spec fn has_y_steps(marks: u16, half: Int, rows: Int, x: Int, sheet: [u16]) -> Bool {
  every bit in 0..half_bits {
    y = half * half_bits + bit + 1
    has_bit(marks, bit) == (y <= rows and damage_at(sheet, x, y) != damage_at(sheet, x, y - 1))
  }
}

spec fn has_z_marks(
  halves: [u16],
  before: [u16],
  z: Int,
  rows: Int,
  sheet: [u16],
  below: [u16],
) -> Bool {
  z >= 1 and halves.size == before.size and every i, marks in halves {
    (x, y) = (i % row_size, i / (2 * row_size) + 1)
    is_changed = y <= rows
      and i / row_size % 2 == (z - 1) / half_bits
      and damage_at(sheet, x, y) != damage_at(below, x, y)
    marks == if is_changed { with_bit(before[i], (z - 1) % half_bits) } else { before[i] }
  }
}

spec fn with_bit(marks: u16, bit: Int) -> u16 {
  require 0 <= bit < half_bits

  marks +% (u16(1) << bit)
}

proof fn adds_bit(marks: u16, bit: Int) {
  require 0 <= bit < half_bits

  claim has_bit(marks, bit) or every k in 0..half_bits {
    has_bit(with_bit(marks, bit), k) == (k == bit or has_bit(marks, k))
  } by {
    cases bit
  }

  claim u16(1) << bit == u16.wrap(1 << bit) by { cases bit }
}

proof fn marks_are_changes(
  marks: Marks,
  before: Marks,
  block: Block,
  z: Int,
  sheet: [u16],
  below: [u16],
) {
  require 1 <= z <= word_bits, block.y.size <= word_bits, before.is_clear_from(block, z)
  require marks.x.size == 2 * max_x_lines, marks.y.size == halves_size, marks.z.size == halves_size
  require has_x_marks(marks.x, before.x, (z - 1) * block.y.size, block.y.size, sheet)
  require has_y_marks(marks.y, before.y, z, 2, block.y.size, sheet)
  require has_z_marks(marks.z, before.z, z, block.y.size, sheet, below)

  claim marks.is_clear_from(block, z + 1) and marks.adds_changes(before, block, z, sheet, below)

  rows = block.y.size
  prove 0 <= (z - 1) * rows and (z - 1) * rows + rows <= max_x_lines
  prove every earlier in 1..z {
    0 <= (earlier - 1) * rows and (earlier - 1) * rows + rows <= (z - 1) * rows
  }

  prove every y in 1..=rows {
    every x in 0..row_size {
      every sheet_z in 1..=word_bits {
        marks.has(block, :z, x, y, sheet_z)
          == if sheet_z == z {
            damage_at(sheet, x, y) != damage_at(below, x, y)
          } else {
            before.has(block, :z, x, y, sheet_z)
          }
      }
    }
  } by {
    prove not before.has(block, :z, x, y, z)
    adds_bit(before.z[(2 * (y - 1) + (z - 1) / half_bits) * row_size + x], (z - 1) % half_bits)
  }
}
