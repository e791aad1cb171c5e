// A bit for each move up in a block, along each of its three axes. A line's bits are in one word,
// or two along x, so whatever reads them gets through 32 moves at once in each lane.
part proofs/marks

import masks
import cpu/simd512
import ./blocks { Axis, Block, Span, row_size }

const max_x_lines = 32 * 32
const word_bits = 32
const half_bits = 16
const halves_size = 32 * 2 * row_size

// `x` has every line's first word, and then every line's second. `y` and `z` have a row of the
// words' low halves and then a row of their high halves, for each z or y.
pub type Marks { x: List<u32>, y: List<u16>, z: List<u16> }

pub fn Marks.new() -> Marks {
  halves = List.filled(halves_size, u16(0))
  Marks { x: List.filled(2 * max_x_lines, u32(0)), y: halves, z: halves }
}

// Says whether the move up to this combination along the axis is marked.
pub spec fn Marks.has(self, block: Block, axis: Axis, x: Int, y: Int, z: Int) -> Bool {
  match axis {
    :x => has_bit32(
      @x.get(x / word_bits * max_x_lines + (z - 1) * block.y.size + y - 1) else 0,
      x % word_bits,
    )
    :y => has_move(@y, z - 1, y - 1, x)
    :z => has_move(@z, y - 1, z - 1, x)
  }
}

// The same, for the move up to an index on one of the block's own lines.
pub spec fn Marks.has_on_line(self, block: Block, axis: Axis, line: Int, index: Int) -> Bool {
  require block.x.size > 0 and block.y.size > 0

  match axis {
    :x => @has(block, :x, index, 1 + line % block.y.size, 1 + line / block.y.size)
    :y => @has(block, :y, 1 + line % block.x.size, index, 1 + line / block.x.size)
    :z => @has(block, :z, 1 + line % block.x.size, 1 + line / block.x.size, index)
  }
}

spec fn has_move(halves: [u16], index: Int, move: Int, x: Int) -> Bool {
  has_bit(halves.get((2 * index + move / half_bits) * row_size + x) else 0, move % half_bits)
}

// Says whether no move along z is marked from sheet `z` up.
pub spec fn Marks.is_clear_from(self, block: Block, z: Int) -> Bool {
  every y in 1..=block.y.size {
    every x in 0..row_size {
      every later in z..=word_bits { not @has(block, :z, x, y, later) }
    }
  }
}

pub fn Marks.clear(edit self) {
  @x.fill(0)
  @y.fill(0)
  @z.fill(0)
}

pub fn Marks.add_all(edit self, other: Marks) {
  for k, word in other.x { @x[k] |= word }
  for k, half in other.y { @y[k] |= half }
  for k, half in other.z { @z[k] |= half }
}

// Marks each move up to a lane of sheet `z` that passes the test. `below` is sheet `z - 1`.
pub inline fn Marks.add_sheet(
  edit self,
  block: Block,
  z: Size,
  sheet: [u32],
  below: [u32],
  test: fn(u32, u32) -> Bool,
) {
  for y in 1..=block.y.size {
    here = blocks.row(sheet, y)
    left = sheet[y * row_size - 1..][..row_size]
    line = (z - 1) * block.y.size + y - 1
    bits = masks.bitmask_x64(k => test(left[k], here[k]))
    @x[line] |= u32.wrap(bits)
    @x[max_x_lines + line] |= u32(bits >> word_bits)
    add_row(edit @y, z - 1, y - 1, blocks.row(sheet, y - 1), here, test)
    add_row(edit @z, y - 1, z - 1, blocks.row(below, y), here, test)
  }
}

inline fn add_row(
  edit halves: [u16],
  index: Int,
  move: Int,
  lower: [u32],
  higher: [u32],
  test: fn(u32, u32) -> Bool,
) {
  require lower.size == row_size, higher.size == row_size, move >= 0

  edit row = blocks.row(edit halves, 2 * index + move / half_bits)
  bit = u16(1) << (move % half_bits)
  for k in 0..row_size {
    row[k] |= if test(lower[k], higher[k]) { bit } else { 0 }
  }
}

// The damage one move down along an axis, from lane x of row y.
pub spec fn lower(axis: Axis, sheet: [u16], below: [u16], x: Int, y: Int) -> u16 {
  match axis {
    :x => damage_at(sheet, x - 1, y)
    :y => damage_at(sheet, x, y - 1)
    :z => damage_at(below, x, y)
  }
}

pub spec fn damage_at(sheet: [u16], x: Int, y: Int) -> u16 { sheet.get(y * row_size + x) else 0 }

pub spec fn is_backward(
  block: Block,
  axis: Axis,
  sheet: [u16],
  below: [u16],
  x: Int,
  y: Int,
) -> Bool {
  (before, after) = (lower(axis, sheet, below, x, y), damage_at(sheet, x, y))
  if axis == block.axis(:defense) { after > before } else { after < before }
}

pub spec fn Marks.adds_changes(
  self,
  before: Marks,
  block: Block,
  z: Int,
  sheet: [u16],
  below: [u16],
) -> Bool {
  every axis: Axis {
    every y in 1..=block.y.size {
      every x in 0..row_size {
        @has(block, axis, x, y, z) == (damage_at(sheet, x, y) != lower(axis, sheet, below, x, y))
          and every earlier in 1..z {
            @has(block, axis, x, y, earlier) == before.has(block, axis, x, y, earlier)
          }
      }
    }
  }
}

// Marks each move up to sheet `z` that changes the damage, and says whether any goes backward. This
// is where most combinations are compared. It needs 16-bit sheets, and no `clear` before the first.
pub simd fn Marks.compare(edit self, block: Block, z: Size, sheet: [u16], below: [u16]) -> Bool {
  // No backward move is missed, along any axis, and none is made up.
  claim result == any y in 1..=block.y.size {
    any x in 1..row_size {
      is_backward(block, :x, sheet, below, x, y)
        or is_backward(block, :y, sheet, below, x, y)
        or is_backward(block, :z, sheet, below, x, y)
    }
  }

  // A move is marked just if it changes the damage, and the sheets before keep their marks.
  claim if z == 1 or (old self).is_clear_from(block, z) {
    @is_clear_from(block, z + 1) and @adds_changes(old self, block, z, sheet, below)
  }

  simd512.enable()
  if z == 1 { @z[..block.y.size * 2 * row_size].fill(0) }
  spec before = self
  goes_backward = match block.axis(:defense) {
    :x => @compare_rows(block, z, sheet, below, (here, a, b, c) => excess(here, b, c, a))
    :y => @compare_rows(block, z, sheet, below, (here, a, b, c) => excess(here, a, c, b))
    :z => @compare_rows(block, z, sheet, below, (here, a, b, c) => excess(here, a, b, c))
  }

  proof if z == 1 or (old self).is_clear_from(block, z) {
    marks_are_changes(self, before, block, z, sheet, below)
  }

  goes_backward
}

// Returns 0 unless the damage is backward from one of the three below it.
inline fn excess(damage: u16, weaker: u16, also_weaker: u16, with_less_defense: u16) -> u16 {
  claim (result != 0) == (damage < weaker or damage < also_weaker or damage > with_less_defense)

  max(weaker, also_weaker).saturating_sub(damage) | damage.saturating_sub(with_less_defense)
}

// `backward` is given a lane, and the ones below it along x, y and z.
inline fn Marks.compare_rows(
  edit self,
  block: Block,
  z: Size,
  sheet: [u16],
  below: [u16],
  backward: fn(u16, u16, u16, u16) -> u16,
) -> Bool {
  require sheet.size == blocks.max_sheet_size, below.size == blocks.max_sheet_size
  require 1 <= z <= word_bits, block.y.size <= word_bits
  require @x.size == 2 * max_x_lines, @y.size == halves_size, @z.size == halves_size
  claim result == any y in 1..=block.y.size {
    any x in 1..row_size { is_excessive(sheet, below, x, y, backward) }
  }

  claim has_x_marks(@x, old @x, (z - 1) * block.y.size, block.y.size, sheet)
  claim has_y_marks(@y, old @y, z, 2, block.y.size, sheet)
  claim has_z_marks(@z, old @z, z, block.y.size, sheet, below)

  rows = block.y.size
  (first_line, z_half, z_bit) =
    ((z - 1) * rows, (z - 1) / half_bits, u16(1) << ((z - 1) % half_bits))
  var above = [u16(0); row_size], excesses = [u16(0); row_size]
  for k in 0..row_size { above[k] = sheet[k] }
  for half in 0..2 {
    var y_bit = [u16(1); word_bits], y_marks = [u16(0); row_size]
    for y in half * half_bits..min((half + 1) * half_bits, rows) {
      spec passed = min(y, rows)

      invariant every k in 0..row_size { above[k] == damage_at(sheet, k, passed) }
      invariant every k in 0..row_size {
        (excesses[k] != 0)
          == any row in 1..passed + 1 { is_excessive(sheet, below, k, row, backward) }
      }

      invariant has_x_marks(@x, old @x, first_line, passed, sheet)
      invariant has_z_marks(@z, old @z, z, passed, sheet, below)
      invariant every k in 0..word_bits { y_bit[k] == u16.wrap(1 << (y - half * half_bits)) }
      invariant every k in 0..row_size { has_y_moves(y_marks[k], half, passed, k, sheet) }

      (at, z_at) = ((y + 1) * row_size, (2 * y + z_half) * row_size)
      var here = [u16(0); row_size], left = [u16(0); row_size], under = [u16(0); row_size]
      var z_marks = [u16(0); row_size]
      for k in 0..row_size { here[k] = sheet[at + k] }
      for k in 0..row_size { left[k] = sheet[at + k - 1] }
      for k in 0..row_size { under[k] = below[at + k] }
      for k in 0..row_size { z_marks[k] = @z[z_at + k] }

      @x[first_line + y] = masks.bitmask_x32(k => here[k] != left[k])
      @x[max_x_lines + first_line + y] = masks.bitmask_x32(k => here[k + 32] != left[k + 32])
      spec marks_before = y_marks
      for k in 0..row_size {
        y_marks[k] = if here[k] != above[k] { y_marks[k] +% y_bit[k % 32] } else { y_marks[k] }
      }

      prove every k in 0..row_size { has_y_moves(y_marks[k], half, y + 1, k, sheet) } by {
        adds_bit(marks_before[k], y - half * half_bits)
      }

      for k in 0..row_size {
        z_marks[k] = if here[k] != under[k] { z_marks[k] +% z_bit } else { z_marks[k] }
      }

      for k in 0..row_size { @z[z_at + k] = z_marks[k] }
      for k in 0..row_size {
        excesses[k] |= backward(here[k], left[k], above[k], under[k])
      }

      for k in 0..word_bits { y_bit[k] +%= y_bit[k] }
      above = here
    }

    for k in 0..row_size { @y[(2 * (z - 1) + half) * row_size + k] = y_marks[k] }
  }

  any_after_first(excesses)
}

// Lane 0 has no neighbor on its left, and belongs to another block.
inline fn any_after_first(row: [u16; row_size]) -> Bool {
  claim result == any k in 1..row_size { row[k] != 0 }

  masks.bitmask_x64(k => row[k] != 0) > 1
}

// The moves that one of a line's words is about: those up to `count` indexes, from `first`.
pub data WordMoves { axis: Axis, first: Size, count: Int where 1 <= it <= word_bits }

pub spec fn WordMoves.are_in_one_word(self) -> Bool {
  if @axis is :x {
    @first % word_bits + @count <= word_bits
  } else {
    1 <= @first and @first - 1 + @count <= word_bits
  }
}

// There's no move up to the bottom of a range.
pub inline fn each_word(axis: Axis, span: Span, visit: fn(WordMoves)) {
  var first: Size = if span.start == 0 { 2 } else { 1 }
  while first <= span.size {
    last = if axis is :x and first < word_bits { min(span.size, word_bits - 1) } else { span.size }
    visit(WordMoves { axis, first, count: last - first + 1 })
    first = last + 1
  }
}

// Returns a word with a bit for each move.
pub inline fn WordMoves.all_bits(self) -> u32 { u32.max_value() >> (word_bits - @count) }

type Shift = Int where 0 <= it < word_bits

fn WordMoves.first_bit(self) -> Shift {
  if @axis is :x { @first % word_bits } else { @first - 1 }
}

fn Marks.x_words(self, block: Block, moves: WordMoves) -> [u32] {
  @x[moves.first / word_bits * max_x_lines..][..block.line_count(:x)]
}

fn Marks.halves(self, block: Block, axis: Axis) -> [u16] {
  if axis is :y { @y[..block.z.size * 2 * row_size] } else { @z[..block.y.size * 2 * row_size] }
}

// Returns the moves that are marked in any line, and those that are marked in every line. Those
// lines include a few of the block before along x.
pub simd fn Marks.any_and_every(self, block: Block, moves: WordMoves) -> (u32, u32) {
  claim every line in 0..block.lines(moves.axis) {
    every bit in 0..moves.count {
      if block.has_sizes_in_limits() and moves.are_in_one_word() {
        if @has_on_line(block, moves.axis, line, moves.first + bit) {
          has_bit32(result.0, bit)
        } else {
          not has_bit32(result.1, bit)
        }
      }
    }
  } by {
    line_is_in_word(self, block, moves, line, bit)
  }

  simd512.enable()
  var in_any: u32 = 0, in_every = u32.max_value()
  if moves.axis is :x {
    for done, word in @x_words(block, moves) {
      invariant every line in 0..done { is_between(in_every, @word(block, moves, line), in_any) }

      in_any |= word
      in_every &= word
    }
  } else {
    halves = @halves(block, moves.axis)
    var ors = [[u16(0); row_size]; 2], ands = [[u16.max_value(); row_size]; 2]
    for index in 0..halves.size / (2 * row_size) {
      invariant are_between(ands, halves, ors, 2 * index)

      for half in 0..2 {
        invariant are_between(ands, halves, ors, 2 * index + half)

        row = blocks.row(halves, 2 * index + half)
        spec (ors_were, ands_were) = (ors, ands)
        for k in 0..row_size { ors[half][k] |= row[k] }
        for k in 0..row_size { ands[half][k] &= row[k] }
        prove every k in 0..row_size {
          ors[half][k] == ors_were[half][k] | row[k]
            and ands[half][k] == ands_were[half][k] & row[k]
        }

        prove ors[1 - half] == ors_were[1 - half] and ands[1 - half] == ands_were[1 - half]
        prove every i in 0..(2 * index + half + 1) * row_size {
          is_between(
            ands[i / row_size % 2][i % row_size],
            halves[i],
            ors[i / row_size % 2][i % row_size],
          )
        } by {
          stays_between(
            ands_were[half][i % row_size],
            halves[i],
            ors_were[half][i % row_size],
            row[i % row_size],
          )
        }
      }
    }

    for k in 0..row_size { in_any |= joined(ors[0][k], ors[1][k]) }

    for k in 0..row_size { in_every &= joined(ands[0][k], ands[1][k]) }

    prove every index in 0..halves.size / (2 * row_size) {
      every k in 0..row_size { is_between(in_every, word_in(halves, index, k), in_any) }
    } by {
      (low, high) = (2 * index * row_size + k, (2 * index + 1) * row_size + k)
      halves_are_between(
        in_every,
        ands[0][k],
        ands[1][k],
        halves[low],
        halves[high],
        ors[0][k],
        ors[1][k],
        in_any,
      )
    }
  }

  prove every line in 0..block.lines(moves.axis) {
    if block.has_sizes_in_limits() { is_between(in_every, @word(block, moves, line), in_any) }
  } by {
    if moves.axis != :x {
      (index, x, halves) =
        (line / block.x.size, 1 + line % block.x.size, @halves(block, moves.axis))
      prove @word(block, moves, line) == word_in(halves, index, x)
    }
  }

  (
    (in_any >> moves.first_bit()) & moves.all_bits(),
    (in_every >> moves.first_bit()) & moves.all_bits(),
  )
}

inline fn joined(low: u16, high: u16) -> u32 { u32(low) | (u32(high) << half_bits) }

// Writes a word for each of the block's own lines, with a bit for each move that isn't marked.
// `words` needs room for a row more than that.
pub simd fn Marks.unmarked(self, block: Block, moves: WordMoves, edit words: [u32]) {
  claim every line in 0..block.lines(moves.axis) {
    if block.has_sizes_in_limits() and moves.are_in_one_word() {
      words[line] <= moves.all_bits() and every bit in 0..moves.count {
        has_bit32(words[line], bit) != @has_on_line(block, moves.axis, line, moves.first + bit)
      }
    }
  } by {
    unmarked_is_right(self, block, moves, line)
  }

  simd512.enable()
  (shift, all_bits) = (moves.first_bit(), moves.all_bits())
  if moves.axis is :x {
    marked = @x_words(block, moves)
    edit out = words[..marked.size]
    for k in 0..marked.size { out[k] = (~marked[k] >> shift) & all_bits }
    return
  }

  // Lane 0 isn't the block's own. It goes to the end, where the next row overwrites it.
  halves = @halves(block, moves.axis)
  for index in 0..halves.size / (2 * row_size) {
    (low, high) = (blocks.row(halves, 2 * index), blocks.row(halves, 2 * index + 1))
    var row = [u32(0); row_size]
    for k in 0..row_size { row[k] = (~joined(low[k], high[k]) >> shift) & all_bits }
    edit out = words[index * block.x.size..][..row_size]
    for k in 0..row_size { out[k] = row[(k + 1) % row_size] }
  }
}
