// A bit for each step up in a block, along each of its three axes. A line's bits are in one word,
// or two along x, so whatever reads them gets through 32 steps at once in each lane.
import masks
import cpu/simd512
import ./blocks { Axis, Block, Span, row_size }

const max_x_lines = 32 * 32
const word_bits = 32
const half_bits = 16

// `x` has every line's first word, and then every line's second. `y` and `z` have a row of the
// words' low halves and then a row of their high halves, for each z or y.
pub type Marks { x: List<u32>, y: List<u16>, z: List<u16> }

pub fn Marks.new() -> Marks {
  halves = List.filled(32 * 2 * row_size, u16(0))
  Marks { x: List.filled(2 * max_x_lines, u32(0)), y: halves, z: halves }
}

pub fn Marks.clear(edit self) {
  @x.fill(0)
  @y.fill(0)
  @z.fill(0)
}

pub fn Marks.add_all(edit self, other: Marks) {
  for k, word in other.x { @x[k] |= word }
  for k, half in other.y { @y[k] |= half }
  for k, half in other.z { @z[k] |= half }
}

// Marks each step up to a lane of sheet `z` that passes the test. `below` is sheet `z - 1`.
pub inline fn Marks.add_sheet(
  edit self,
  block: Block,
  z: Size,
  sheet: [u32],
  below: [u32],
  test: fn(u32, u32) -> Bool,
) {
  for y in 1..=block.y.size {
    here = blocks.row(sheet, y)
    left = sheet[y * row_size - 1..][..row_size]
    line = (z - 1) * block.y.size + y - 1
    bits = masks.bitmask_x64(k => test(left[k], here[k]))
    @x[line] |= u32.wrap(bits)
    @x[max_x_lines + line] |= u32(bits >> word_bits)
    add_row(edit @y, z - 1, y - 1, blocks.row(sheet, y - 1), here, test)
    add_row(edit @z, y - 1, z - 1, blocks.row(below, y), here, test)
  }
}

inline fn add_row(
  edit halves: [u16],
  index: Int,
  step: Int,
  lower: [u32],
  higher: [u32],
  test: fn(u32, u32) -> Bool,
) {
  require lower.size == row_size, higher.size == row_size, step >= 0

  edit row = blocks.row(edit halves, 2 * index + step / half_bits)
  bit = u16(1) << (step % half_bits)
  for k in 0..row_size {
    row[k] |= if test(lower[k], higher[k]) { bit } else { 0 }
  }
}

// The steps that one of a line's words is about: those up to `count` indexes, from `first`.
pub data Steps { axis: Axis, first: Size, count: Int where 1 <= it <= word_bits }

// There's no step up to the bottom of a range.
pub inline fn each_word(axis: Axis, span: Span, visit: fn(Steps)) {
  var first: Size = if span.start == 0 { 2 } else { 1 }
  while first <= span.size {
    last = if axis is :x and first < word_bits { min(span.size, word_bits - 1) } else { span.size }
    visit(Steps { axis, first, count: last - first + 1 })
    first = last + 1
  }
}

// Returns a word with a bit for each step.
pub inline fn Steps.all_bits(self) -> u32 { u32.max_value() >> (word_bits - @count) }

type Shift = Int where 0 <= it < word_bits

fn Steps.first_bit(self) -> Shift {
  if @axis is :x { @first % word_bits } else { @first - 1 }
}

fn Marks.x_words(self, block: Block, steps: Steps) -> [u32] {
  @x[steps.first / word_bits * max_x_lines..][..block.line_count(:x)]
}

fn Marks.halves(self, block: Block, axis: Axis) -> [u16] {
  if axis is :y { @y[..block.z.size * 2 * row_size] } else { @z[..block.y.size * 2 * row_size] }
}

// Returns the steps that are marked in any line, and those that are marked in every line. Those
// lines include a few of the block before along x.
pub simd fn Marks.any_and_every(self, block: Block, steps: Steps) -> (u32, u32) {
  simd512.enable()
  var in_any: u32 = 0, in_every = u32.max_value()
  if steps.axis is :x {
    for word in @x_words(block, steps) {
      in_any |= word
      in_every &= word
    }
  } else {
    halves = @halves(block, steps.axis)
    var ors = [[u16(0); row_size]; 2], ands = [[u16.max_value(); row_size]; 2]
    for index in 0..halves.size / (2 * row_size) {
      for half in 0..2 {
        row = blocks.row(halves, 2 * index + half)
        for k in 0..row_size { ors[half][k] |= row[k] }
        for k in 0..row_size { ands[half][k] &= row[k] }
      }
    }

    for k in 0..row_size { in_any |= joined(ors[0][k], ors[1][k]) }
    for k in 0..row_size { in_every &= joined(ands[0][k], ands[1][k]) }
  }

  (
    (in_any >> steps.first_bit()) & steps.all_bits(),
    (in_every >> steps.first_bit()) & steps.all_bits(),
  )
}

inline fn joined(low: u16, high: u16) -> u32 { u32(low) | (u32(high) << half_bits) }

// Writes a word for each of the block's own lines, with a bit for each step that isn't marked.
// `words` needs room for a row more than that.
pub simd fn Marks.unmarked(self, block: Block, steps: Steps, edit words: [u32]) {
  simd512.enable()
  (shift, all_bits) = (steps.first_bit(), steps.all_bits())
  if steps.axis is :x {
    marked = @x_words(block, steps)
    edit out = words[..marked.size]
    for k in 0..marked.size { out[k] = (~marked[k] >> shift) & all_bits }
    return
  }

  // Lane 0 isn't the block's own. It goes to the end, where the next row overwrites it.
  halves = @halves(block, steps.axis)
  for index in 0..halves.size / (2 * row_size) {
    (low, high) = (blocks.row(halves, 2 * index), blocks.row(halves, 2 * index + 1))
    var row = [u32(0); row_size]
    for k in 0..row_size { row[k] = (~joined(low[k], high[k]) >> shift) & all_bits }
    edit out = words[index * block.x.size..][..row_size]
    for k in 0..row_size { out[k] = row[(k + 1) % row_size] }
  }
}
