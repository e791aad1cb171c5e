// Cuts the ranges into blocks of combinations, each small enough to work on in a core's cache.
//
// A block is a stack of sheets along z, a sheet is some rows along y, and a row has a lane for each
// x. Along each axis, index 0 repeats the last value of the block before, so that each of a block's
// own combinations can be compared with the one below it. Going from that one to it is a move.
import bitset { BitSet }
import ./expression { Stat }
import ./formula { Combination, Formula, Range }
import ./numbers { NumberType, Value }

pub const row_size = 64
pub const max_rows = 33
pub const max_sheet_size = max_rows * row_size

pub inline fn row<T: Plain>(sheet: [T], y: Int) -> edit [T] {
  sheet[y * row_size..y * row_size + row_size]
}

// A single row stands for a sheet whose rows are all the same.
pub inline fn row_or_only(sheet: [i32], y: Int) -> [i32] {
  claim result.size == row_size
  claim if y >= 0 {
    every k in 0..row_size { result[k] == lane(sheet, y * row_size + k) }
  }

  row(sheet, if sheet.size == row_size { 0 } else { y })
}

// Lane k of a sheet, counting through its rows, or of the single row that stands for it.
pub spec fn lane(sheet: [i32], k: Int) -> i32 {
  sheet.get(if sheet.size == row_size { k % row_size } else { k }) else 0
}

// How many lanes are in a sheet's whole rows.
pub spec fn lane_count(size: Int) -> Int { size / row_size * row_size }

pub table Axis | max_size: Size {
  x            | 63
  y            | 32
  z            | 32
}

// A block's own values of one stat. `start` is how many moves up the range the first of them is.
pub data Span { stat: Stat, range: Range, start: Size, size: Size }

pub spec fn Span.value_at(self, index: Int) -> Int {
  @range.low + min(max(@start + index - 1, 0), @start + @size - 1)
}

// An index with no value of its own repeats the nearest one, as index 0 does in the first block.
pub fn Span.value(self, index: Int) -> Value {
  claim result == @value_at(index)

  @range.low + (@start + index - 1).clamp(0, @start + @size - 1)
}

// Says whether some index has this value.
pub spec fn Span.has(self, value: Int) -> Bool {
  max(@start - 1, 0) <= value - @range.low < @start + @size
}

pub spec fn Span.fits(self, number_type: NumberType) -> Bool {
  @range.fits(number_type) and @size > 0 and @range.low + @start + @size - 1 <= @range.high
}

pub fn Span.values(self) -> Range { Range { low: @value(0), high: @value(@size) } }

pub fn Span.is_last(self) -> Bool { @start + @size == @range.size() }

// `indexes` has a bit for each of some own values. Adds how many moves up the range they are.
pub fn Span.add_positions(self, indexes: u64, edit positions: BitSet) {
  var rest = indexes
  while rest != 0 {
    first = rest.trailing_zeros()
    count = (~(rest >> first)).trailing_zeros()
    _ = positions.add_range(@start + first - 1, @start + first - 1 + count)
    rest &= rest +% (u64(1) << first)
  }
}

pub data Block { x: Span, y: Span, z: Span, element: Size }

pub fn Block.span(self, axis: Axis) -> Span {
  match axis {
    :x => @x
    :y => @y
    :z => @z
  }
}

pub fn Block.axis(self, stat: Stat) -> Axis {
  claim if stat == @x.stat or stat == @y.stat or stat == @z.stat { @span(result).stat == stat }

  if stat == @x.stat { :x } else if stat == @y.stat { :y } else { :z }
}

pub spec fn Block.fits(self, number_type: NumberType) -> Bool {
  @x.fits(number_type) and @y.fits(number_type) and @z.fits(number_type)
}

// Says whether some lane has these stats, whatever its element is.
pub spec fn Block.has_stats_of(self, at: Combination) -> Bool {
  @span(@axis(:attack)).has(at.attack)
    and @span(@axis(:defense)).has(at.defense)
    and @span(@axis(:level)).has(at.level)
}

pub fn Block.sheet_size(self) -> Size { (@y.size + 1) * row_size }

pub fn Block.at(self, x: Int, y: Int, z: Int) -> Combination {
  // An example names the combination that the machine worked out in that lane.
  claim if @x.stat != @y.stat and @y.stat != @z.stat and @z.stat != @x.stat {
    result.get(@x.stat) == @x.value_at(x)
      and result.get(@y.stat) == @y.value_at(y)
      and result.get(@z.stat) == @z.value_at(z)
      and result.element == @element
  }

  Combination { attack: 0, defense: 0, level: 0, element: @element }
    .with_stat(@x.stat, @x.value(x))
    .with_stat(@y.stat, @y.value(y))
    .with_stat(@z.stat, @z.value(z))
}

pub spec fn Block.has_sizes_in_limits(self) -> Bool {
  1 <= @x.size <= Axis.x.max_size
    and 1 <= @y.size <= Axis.y.max_size
    and 1 <= @z.size <= Axis.z.max_size
}

pub spec fn Block.lines(self, axis: Axis) -> Int {
  match axis {
    :x => @y.size * @z.size
    :y => @x.size * @z.size
    :z => @x.size * @y.size
  }
}

// A line is the combinations that differ only along one axis.
pub fn Block.line_count(self, axis: Axis) -> Size {
  match axis {
    :x => @y.size * @z.size
    :y => @x.size * @z.size
    :z => @x.size * @y.size
  }
}

// Lines are numbered by x, then by y, and then by z. Line 0 has the lowest stats.
pub fn Block.on_line(self, axis: Axis, line: Size, index: Int) -> Combination {
  match axis {
    :x => @at(index, 1 + line % @y.size, 1 + line / @y.size)
    :y => @at(1 + line % @x.size, index, 1 + line / @x.size)
    :z => @at(1 + line % @x.size, 1 + line / @x.size, index)
  }
}

// Returns a row with every bit set in the block's own lanes, and 0 in those that are repeats.
pub inline fn Block.own_lanes(self) -> [u32; row_size] {
  claim if @x.size < row_size {
    every k in 0..row_size {
      result[k] == if 1 <= k <= @x.size { u32.max_value() } else { 0 }
    }
  }

  var own = [u32(0); row_size]
  size = u32(@x.size)
  for k in 0..row_size {
    own[k] = if u32(k) -% 1 < size { u32.max_value() } else { 0 }
  }

  own
}

// One stat's range, cut into `count` spans of nearly equal size.
pub type Cut { pub readonly stat: Stat, pub readonly range: Range, pub readonly count: Size }
  claim 1 <= @count <= @range.high - @range.low + 1

pub fn Cut.new(stat: Stat, range: Range, max_size: Size) -> Cut {
  Cut { stat, range, count: range.size().ceil_div(max_size) }
}

pub spec fn Cut.is_for(self, formula: Formula, axis: Axis) -> Bool {
  @range == formula.range(@stat) and @range.high - @range.low < @count * axis.max_size
}

// How many values are in the first `count` spans.
pub spec fn Cut.covered_by(self, count: Int) -> Int {
  claim if count == @count { result == @range.size() }

  count * (@range.size() / @count) + min(count, @range.size() % @count)
}

pub fn Cut.span(self, index: Size) -> Span {
  claim result.size == @covered_by(index + 1) - @covered_by(index)

  (size, longer) = (@range.size() / @count, @range.size() % @count)
  start = index * size + min(index, longer)
  Span { stat: @stat, range: @range, start, size: size + Int(index < longer) }
}

// The spans follow on from one end of the range to the other, so each value is in just one of them.
pub proof fn spans_tile_range(cut: Cut, index: Size) {
  require index < cut.count

  spec span = cut.span(index)
  claim span.stat == cut.stat and span.range == cut.range and span.size > 0
  claim if index == 0 { span.start == 0 }
  claim if index + 1 < cut.count { cut.span(index + 1).start == span.start + span.size }
  claim span.start + span.size <= cut.range.size() and span.is_last() == (index + 1 == cut.count)
}

// A block is never too large for the words that mark its moves.
pub proof fn spans_fit(cut: Cut, index: Size, formula: Formula, axis: Axis) {
  require index < cut.count, cut.is_for(formula, axis)

  claim cut.span(index).size <= axis.max_size and cut.span(index).fits(formula.number_type)
}

const long_cut = 64

pub data Grid { x: Cut, y: Cut, z: Cut, element_count: Size }

// The longest range goes along x, which fills the lanes. Tests lower `max_sizes`, so that short
// ranges have many blocks too.
pub fn Grid.new(formula: Formula, max_sizes: [Size; 3]) -> Grid {
  claim result.x.is_for(formula, :x)
    and result.y.is_for(formula, :y)
    and result.z.is_for(formula, :z)
  claim result.x.stat != result.y.stat
    and result.y.stat != result.z.stat
    and result.z.stat != result.x.stat
  claim result.element_count == max(formula.elements.size, 1)

  stats = Stat.all.sorted_by(stat => -formula.range(stat).size())
  var cuts = Axis.all.map(axis => {
    (stat, most) = (stats[Int(axis)], min(max_sizes[Int(axis)], axis.max_size))
    Cut(stat, formula.range(stat), most)
  })

  // The cores can only work on different spans of y, so a long audit needs several of them.
  if cuts[0].count >= long_cut {
    cuts[1].count = max(cuts[1].count, min(cuts[1].range.size() / 2, 4))
  }

  Grid { x: cuts[0], y: cuts[1], z: cuts[2], element_count: formula.element_count() }
}

test "the spans of a cut have each value once, after the one below it" (low: i16, more: u8, n: u8) {
  range = Range { low, high: Int(low) + more }
  cut = Cut { stat: :attack, range, count: 1 + Int(n) % range.size() }
  var next = range.low
  for index in 0..cut.count {
    span = cut.span(index)
    expect span.value(0) == max(next - 1, range.low)
    expect 0 < span.size <= range.size().ceil_div(cut.count)
    expect span.is_last() == (index == cut.count - 1)
    for own in 1..=span.size {
      expect span.value(own) == next
      next += 1
    }
  }

  expect next == range.high + 1
}
