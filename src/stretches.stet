// Finds stretches of a stat along which the damage stays the same.
part proofs/stretches

import bitset { BitSet }
import cpu/simd512
import ./expression { Stat }
import ./formula { Range }
import ./blocks { Axis, Block }
import ./marks { Marks, WordMoves }
import ./packed { Packed }
import ./tally { Example, Tally }

// An example is the last combination of its stretch, and its size is the moves up to there. A floor
// or a cap usually explains a stretch at an end of the range, so those are kept from hiding the
// ones in the middle. One that covers the whole range is at the top.
pub data Stretches {
  useless_moves: Int = 0,
  at_bottom: Tally = Tally {},
  in_middle: Tally = Tally {},
  at_top: Tally = Tally {},

  // Has n if the nth move up the range changes the outcome of any combination.
  changes: BitSet = BitSet.new(),

  // Has n if that move leaves any combination's damage the same. A hole has no damage.
  useless: BitSet = BitSet.new(),
}

pub fn Stretches.join(edit self, other: Stretches, swept: Stat) {
  @useless_moves += other.useless_moves
  @at_bottom.join(other.at_bottom, swept)
  @in_middle.join(other.in_middle, swept)
  @at_top.join(other.at_top, swept)
  @changes.add_all(other.changes)
  @useless.add_all(other.useless)
}

// Visits each stretch of the range that changes nothing, whatever the other stats are. One that
// only divides by zero is left out.
pub fn Stretches.each_dead(self, range: Range, visit: fn(Range)) {
  var start = 0
  while start < range.size() {
    end = @changes.first_from(start + 1) else range.size()
    if end - start > 1 and @useless.has(start + 1) {
      visit(Range { low: range.low + start, high: range.low + end - 1 })
    }

    start = end
  }
}

// Room to work in, with an item for each line of a block. `same` has a bit for each move that
// leaves the damage the same. `flat` is the moves since it last changed, before those, and
// `next_flat` is that count after them.
pub type Finder { same: List<u32>, flat: List<u32>, next_flat: List<u32> }

pub fn Finder.new() -> Finder {
  room = List.filled(blocks.max_sheet_size, u32(0))
  Finder { same: room, flat: room, next_flat: room }
}

// How many moves in a row, up to this index of a line, aren't marked. `flat` of them came before
// the block. There's no move up to the bottom of a range.
pub spec fn length_at(
  flat: Int,
  marked: Marks,
  block: Block,
  axis: Axis,
  line: Int,
  index: Int,
) -> Int {
  require block.has_sizes_in_limits()
  decreases max(index, 0)

  if index <= Int(block.span(axis).start == 0) { return flat }
  if marked.has_on_line(block, axis, line, index) {
    0
  } else {
    length_at(flat, marked, block, axis, line, index - 1) + 1
  }
}

// Follows a block's lines along an axis, and brings their counts in `flat` up to date. `changes`
// has the moves that change the outcome. If there are holes, `breaks` also has the moves from one
// to the next, which change nothing but aren't part of a stretch.
pub fn Finder.add_block(
  edit self,
  edit found: Stretches,
  edit flat: Packed,
  block: Block,
  axis: Axis,
  changes: Marks,
  breaks: Marks?,
) {
  // The next block is handed each line's length so far, whichever shortcut is taken.
  claim if block.has_sizes_in_limits() {
    has_lengths(flat, old flat, breaks else changes, block, axis, block.span(axis).size)
  }

  (span, lines) = (block.span(axis), block.line_count(axis))
  spec marked = breaks else changes
  spec var done = Int(span.start == 0)
  marks.each_word(axis, span, moves => {
    invariant if block.has_sizes_in_limits() {
      has_lengths(flat, old flat, marked, block, axis, done)
    }

    spec was = flat
    prove if block.has_sizes_in_limits() {
      moves.first == done + 1 and moves.axis == axis and moves.are_in_one_word()
    }

    (in_any, in_every) = changes.any_and_every(block, moves)
    span.add_positions(u64(in_any) << moves.first, edit found.changes)
    in_no_stretch = breaks?.any_and_every(block, moves).1 else in_every
    span.add_positions(u64(in_no_stretch ^ moves.all_bits()) << moves.first, edit found.useless)
    if breaks is some(with_holes) {
      @add_moves(edit found, edit flat, block, moves, with_holes)
    } else if in_any == 0 {
      found.useless_moves += lines * moves.count
      flat.add_to_each(u32(moves.count))
    } else if in_every != moves.all_bits() or flat.common() != 0 {
      @add_moves(edit found, edit flat, block, moves, changes)
    }

    proof if block.has_sizes_in_limits() {
      prove every line in 0..lines {
        u32.wrap(flat.get(line))
          == u32.wrap(length_over(u32.wrap(was.get(line)), marked, block, moves, line, moves.count))
      } by {
        shortcuts_hold(u32.wrap(was.get(line)), marked, block, moves, line)
      }

      prove every line in 0..lines {
        u32.wrap(flat.get(line)) == u32.wrap(
          length_at((old flat).get(line), marked, block, axis, line, done + moves.count)
        )
      } by {
        carries_on(
          (old flat).get(line),
          u32.wrap(was.get(line)),
          marked,
          block,
          moves,
          line,
          moves.count,
        )
      }
    }

    spec done += moves.count
  })

  if span.is_last() and flat.common() != 0 {
    flat.unpack(edit @flat[..lines])
    add_at_top(edit found.at_top, block, axis, @flat[..lines])
  }
}

simd fn add_at_top(edit tally: Tally, block: Block, axis: Axis, sizes: [u32]) {
  simd512.enable()
  var count: u32 = 0, longest: u32 = 0
  for size in sizes {
    count +%= min(size, 1)
    longest = max(longest, size)
  }

  tally.count += count
  span = block.span(axis)
  if not tally.would_keep(
    Example { size: longest, at: block.on_line(axis, 0, span.size) },
    span.stat,
  ) {
    return
  }

  for line, size in sizes {
    if size == longest {
      tally.offer(Example { size, at: block.on_line(axis, line, span.size) }, span.stat)
    }
  }
}

fn Finder.add_moves(
  edit self,
  edit found: Stretches,
  edit packed: Packed,
  block: Block,
  moves: WordMoves,
  breaks: Marks,
) {
  claim every line in 0..block.lines(moves.axis) {
    if block.has_sizes_in_limits() and moves.are_in_one_word() {
      packed.get(line) == u32.wrap(
        length_over(u32.wrap((old packed).get(line)), breaks, block, moves, line, moves.count)
      )
    }
  }

  (span, lines) = (block.span(moves.axis), block.line_count(moves.axis))
  breaks.unmarked(block, moves, edit @same)
  packed.unpack(edit @flat[..lines])
  (same, flat) = (@same[..lines], @flat[..lines])
  ends = follow(same, flat, edit @next_flat[..lines], moves, u32(span.start + moves.first - 2))
  packed.pack(@next_flat[..lines])
  prove every line in 0..lines {
    if block.has_sizes_in_limits() and moves.are_in_one_word() {
      length_after(flat[line], same[line], moves.count)
        == length_over(flat[line], breaks, block, moves, line, moves.count)
    }
  } by {
    word_has_length(flat[line], same[line], breaks, block, moves, line)
  }

  found.useless_moves += ends.useless_moves
  found.at_bottom.count += ends.at_bottom
  found.in_middle.count += ends.in_middle

  // Looking at each stretch is slow, so it's only done if one of them might become the example.
  if might_keep(
    found.at_bottom,
    ends.longest_at_bottom,
    block,
    moves,
    Int(ends.longest_at_bottom) - span.start + 1,
  )
      or might_keep(found.in_middle, ends.longest_first_in_middle, block, moves, moves.first - 1)
      or (ends.in_middle > 0 and might_keep_inner(found.in_middle, block, moves, same)) {
    found.offer_examples(block, moves, same, flat, ends)
  }
}

// Says whether a stretch of this size that ends at this index could become the example.
fn might_keep(tally: Tally, size: Int, block: Block, moves: WordMoves, index: Int) -> Bool {
  size >= (tally.largest?.size else 1)
    and tally.would_keep(
      Example { size, at: block.on_line(moves.axis, 0, index) },
      block.span(moves.axis).stat,
    )
}

// The stretches that one word's moves put an end to. Only the first in each line is measured.
type Ends {
  useless_moves: u32,
  at_bottom: u32,
  in_middle: u32,
  longest_at_bottom: u32,
  longest_first_in_middle: u32,
}

// A stretch's length after `count` more moves. `same` has a bit for each that changes nothing.
spec fn length_after(flat: Int, same: u32, count: Int) -> Int {
  if count <= 0 {
    flat
  } else if has_bit32(same, count - 1) {
    length_after(flat, same, count - 1) + 1
  } else {
    0
  }
}

// `moves_before` is how many moves of the range come before these.
simd fn follow(
  same: [u32],
  flat: [u32],
  edit next_flat: [u32],
  moves: WordMoves,
  moves_before: u32,
) -> Ends {
  require flat.size == same.size, next_flat.size == same.size
  claim every k, word in same {
    word > moves.all_bits() or next_flat[k] == u32.wrap(length_after(flat[k], word, moves.count))
  }

  simd512.enable()
  (all_bits, unused_bits) = (moves.all_bits(), u32(32 - moves.count))
  var useless_moves: u32 = 0, ended: u32 = 0, at_bottom: u32 = 0
  var longest_at_bottom: u32 = 0, longest_first_in_middle: u32 = 0
  for k in 0..same.size {
    breaks = same[k] ^ all_bits
    useless_moves +%= u32(same[k].count_ones())
    ended +%= u32((((same[k] <<% 1) | min(flat[k], 1)) & breaks).count_ones())

    first = if breaks == 0 { 0 } else { flat[k] +% u32(breaks.trailing_zeros()) }
    from_bottom = if flat[k] == moves_before { first } else { 0 }
    at_bottom +%= min(from_bottom, 1)
    longest_at_bottom = max(longest_at_bottom, from_bottom)
    longest_first_in_middle = max(longest_first_in_middle, first ^ from_bottom)

    last = u32(breaks.leading_zeros()) -% unused_bits
    next_flat[k] = if breaks == 0 { last +% flat[k] } else { last }
    proof if same[k] <= all_bits { leading_zeros_measure(flat[k], same[k], moves) }
  }

  Ends {
    useless_moves,
    at_bottom,
    in_middle: ended - at_bottom,
    longest_at_bottom,
    longest_first_in_middle,
  }
}

// Says whether a stretch that lies within one of these words could become the example.
fn might_keep_inner(tally: Tally, block: Block, moves: WordMoves, same: [u32]) -> Bool {
  kept = tally.largest else return true
  if kept.size >= moves.count { return false }

  // One of the same size has to end sooner than the kept one, or as soon and with lower stats.
  span = block.span(moves.axis)
  level_with = kept.at.get(span.stat) - span.value(moves.first)
  wins_tie = might_keep(tally, kept.size, block, moves, moves.first + level_with)
  sooner = (level_with + Int(wins_tie)).clamp(0, moves.count)
  has_stretch(same, moves, kept.size, u32((1 << sooner) - 1))
}

// Says whether any word ends a stretch that's longer than `size`, or that long with its last move
// among `sooner`.
simd fn has_stretch(same: [u32], moves: WordMoves, size: Int, sooner: u32) -> Bool {
  require 1 <= size < 32

  simd512.enable()

  // Each shift doubles the run of bits that a bit stands for, until that's `size`.
  (a, b, c) = ((size - 1).clamp(0, 1), (size - 2).clamp(0, 2), (size - 4).clamp(0, 4))
  (d, e) = ((size - 8).clamp(0, 8), (size - 16).clamp(0, 16))
  var found: u32 = 0
  for word in same {
    var long = word & (word <<% a)
    long &= long <<% b
    long &= long <<% c
    long &= long <<% d
    long &= long <<% e
    found |= long & ~(word >> 1) & (sooner | (long <<% 1))
  }

  found & (moves.all_bits() >> 1) != 0
}

fn Stretches.offer_examples(
  edit self,
  block: Block,
  moves: WordMoves,
  same: [u32],
  flat: [u32],
  known: Ends,
) {
  span = block.span(moves.axis)
  for line, word in same {
    breaks = word ^ moves.all_bits()
    var ends = ((word <<% 1) | min(flat[line], 1)) & breaks
    while ends != 0 {
      bit = ends.trailing_zeros()
      ends &= ends - 1
      earlier = breaks & ((u32(1) << bit) - 1)
      size = if earlier == 0 { bit + flat[line] } else { bit - earlier.bit_width() }
      index = moves.first + bit - 1
      is_at_bottom = size == span.start + index - 1
      edit tally = if is_at_bottom { @at_bottom } else { @in_middle }
      longest = if is_at_bottom { known.longest_at_bottom } else { known.longest_first_in_middle }
      if size >= longest and not tally.has_better(size, span.value(index), span.stat) {
        tally.offer(Example { size, at: block.on_line(moves.axis, line, index) }, span.stat)
      }
    }
  }
}
