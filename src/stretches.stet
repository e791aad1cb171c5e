// Finds stretches of a stat along which the damage stays the same.
part proofs/stretches

import bitset { BitSet }
import cpu/simd512
import ./expression { Stat }
import ./formula { Range }
import ./blocks { Axis, Block }
import ./marks { Marks, Steps }
import ./packed { Packed }
import ./tally { Example, Tally }

// An example is the last combination of its stretch, and its size is the steps up to there. A floor
// or a cap usually explains a stretch at an end of the range, so those are kept from hiding the
// ones in the middle. One that covers the whole range is at the top.
pub data Stretches {
  useless_steps: Int = 0,
  at_bottom: Tally = Tally {},
  in_middle: Tally = Tally {},
  at_top: Tally = Tally {},

  // Has n if the nth step up the range changes the outcome of any combination.
  changes: BitSet = BitSet.new(),

  // Has n if that step leaves any combination's damage the same. A hole has no damage.
  useless: BitSet = BitSet.new(),
}

pub fn Stretches.join(edit self, other: Stretches, swept: Stat) {
  @useless_steps += other.useless_steps
  @at_bottom.join(other.at_bottom, swept)
  @in_middle.join(other.in_middle, swept)
  @at_top.join(other.at_top, swept)
  @changes.add_all(other.changes)
  @useless.add_all(other.useless)
}

// Visits each stretch of the range that changes nothing, whatever the other stats are. One that
// only divides by zero is left out.
pub fn Stretches.each_dead(self, range: Range, visit: fn(Range)) {
  var start = 0
  while start < range.size() {
    end = @changes.first_from(start + 1) else range.size()
    if end - start > 1 and @useless.has(start + 1) {
      visit(Range { low: range.low + start, high: range.low + end - 1 })
    }

    start = end
  }
}

// Room to work in, with an item for each line of a block. `same` has a bit for each step that
// leaves the damage the same. `flat` is the steps since it last changed, before those, and
// `next_flat` is that count after them.
pub type Finder { same: List<u32>, flat: List<u32>, next_flat: List<u32> }

pub fn Finder.new() -> Finder {
  room = List.filled(blocks.max_sheet_size, u32(0))
  Finder { same: room, flat: room, next_flat: room }
}

// How many steps in a row, up to this index of a line, aren't marked. `flat` of them came before
// the block. There's no step up to the bottom of a range.
pub spec fn length_at(
  flat: Int,
  marked: Marks,
  block: Block,
  axis: Axis,
  line: Int,
  index: Int,
) -> Int {
  require block.has_sizes_in_limits()
  decreases max(index, 0)

  if index <= Int(block.span(axis).start == 0) { return flat }
  if marked.has_on_line(block, axis, line, index) {
    0
  } else {
    length_at(flat, marked, block, axis, line, index - 1) + 1
  }
}

// Follows a block's lines along an axis, and brings their counts in `flat` up to date. `changes`
// has the steps that change the outcome. If there are holes, `breaks` also has the steps from one
// to the next, which change nothing but aren't part of a stretch.
pub fn Finder.add_block(
  edit self,
  edit found: Stretches,
  edit flat: Packed,
  block: Block,
  axis: Axis,
  changes: Marks,
  breaks: Marks?,
) {
  // The next block is handed each line's length so far, whichever shortcut is taken.
  claim if block.has_sizes_in_limits() {
    has_lengths(flat, old flat, breaks else changes, block, axis, block.span(axis).size)
  }

  (span, lines) = (block.span(axis), block.line_count(axis))
  spec marked = breaks else changes
  spec var done = Int(span.start == 0)
  marks.each_word(axis, span, steps => {
    invariant if block.has_sizes_in_limits() {
      has_lengths(flat, old flat, marked, block, axis, done)
    }

    spec was = flat
    prove if block.has_sizes_in_limits() {
      steps.first == done + 1 and steps.axis == axis and steps.are_in_one_word()
    }

    (in_any, in_every) = changes.any_and_every(block, steps)
    span.add_positions(u64(in_any) << steps.first, edit found.changes)
    in_no_stretch = breaks?.any_and_every(block, steps).1 else in_every
    span.add_positions(u64(in_no_stretch ^ steps.all_bits()) << steps.first, edit found.useless)
    if breaks is some(with_holes) {
      @add_steps(edit found, edit flat, block, steps, with_holes)
    } else if in_any == 0 {
      found.useless_steps += lines * steps.count
      flat.add_to_each(u32(steps.count))
    } else if in_every != steps.all_bits() or flat.common() != 0 {
      @add_steps(edit found, edit flat, block, steps, changes)
    }

    proof if block.has_sizes_in_limits() {
      prove every line in 0..lines {
        u32.wrap(flat.get(line))
          == u32.wrap(length_over(u32.wrap(was.get(line)), marked, block, steps, line, steps.count))
      } by {
        shortcuts_hold(u32.wrap(was.get(line)), marked, block, steps, line)
      }

      prove every line in 0..lines {
        u32.wrap(flat.get(line)) == u32.wrap(
          length_at((old flat).get(line), marked, block, axis, line, done + steps.count)
        )
      } by {
        carries_on(
          (old flat).get(line),
          u32.wrap(was.get(line)),
          marked,
          block,
          steps,
          line,
          steps.count,
        )
      }
    }

    spec done += steps.count
  })

  if span.is_last() and flat.common() != 0 {
    flat.unpack(edit @flat[..lines])
    add_at_top(edit found.at_top, block, axis, @flat[..lines])
  }
}

simd fn add_at_top(edit tally: Tally, block: Block, axis: Axis, sizes: [u32]) {
  simd512.enable()
  var count: u32 = 0, longest: u32 = 0
  for size in sizes {
    count +%= min(size, 1)
    longest = max(longest, size)
  }

  tally.count += count
  span = block.span(axis)
  if not tally.would_keep(
    Example { size: longest, at: block.on_line(axis, 0, span.size) },
    span.stat,
  ) {
    return
  }

  for line, size in sizes {
    if size == longest {
      tally.offer(Example { size, at: block.on_line(axis, line, span.size) }, span.stat)
    }
  }
}

fn Finder.add_steps(
  edit self,
  edit found: Stretches,
  edit packed: Packed,
  block: Block,
  steps: Steps,
  breaks: Marks,
) {
  claim every line in 0..block.lines(steps.axis) {
    if block.has_sizes_in_limits() and steps.are_in_one_word() {
      packed.get(line) == u32.wrap(
        length_over(u32.wrap((old packed).get(line)), breaks, block, steps, line, steps.count)
      )
    }
  }

  (span, lines) = (block.span(steps.axis), block.line_count(steps.axis))
  breaks.unmarked(block, steps, edit @same)
  packed.unpack(edit @flat[..lines])
  (same, flat) = (@same[..lines], @flat[..lines])
  ends = follow(same, flat, edit @next_flat[..lines], steps, u32(span.start + steps.first - 2))
  packed.pack(@next_flat[..lines])
  prove every line in 0..lines {
    if block.has_sizes_in_limits() and steps.are_in_one_word() {
      length_after(flat[line], same[line], steps.count)
        == length_over(flat[line], breaks, block, steps, line, steps.count)
    }
  } by {
    word_has_length(flat[line], same[line], breaks, block, steps, line)
  }

  found.useless_steps += ends.useless_steps
  found.at_bottom.count += ends.at_bottom
  found.in_middle.count += ends.in_middle

  // Looking at each stretch is slow, so it's only done if one of them might become the example.
  if might_keep(
    found.at_bottom,
    ends.longest_at_bottom,
    block,
    steps,
    Int(ends.longest_at_bottom) - span.start + 1,
  )
      or might_keep(found.in_middle, ends.longest_first_in_middle, block, steps, steps.first - 1)
      or (ends.in_middle > 0 and might_keep_inner(found.in_middle, block, steps, same)) {
    found.offer_examples(block, steps, same, flat, ends)
  }
}

// Says whether a stretch of this size that ends at this index could become the example.
fn might_keep(tally: Tally, size: Int, block: Block, steps: Steps, index: Int) -> Bool {
  size >= (tally.largest?.size else 1)
    and tally.would_keep(
      Example { size, at: block.on_line(steps.axis, 0, index) },
      block.span(steps.axis).stat,
    )
}

// The stretches that one word's steps put an end to. Only the first in each line is measured.
type Ends {
  useless_steps: u32,
  at_bottom: u32,
  in_middle: u32,
  longest_at_bottom: u32,
  longest_first_in_middle: u32,
}

// A stretch's length after `count` more steps. `same` has a bit for each that changes nothing.
spec fn length_after(flat: Int, same: u32, count: Int) -> Int {
  if count <= 0 {
    flat
  } else if has_bit32(same, count - 1) {
    length_after(flat, same, count - 1) + 1
  } else {
    0
  }
}

// `steps_before` is how many steps of the range come before these.
simd fn follow(
  same: [u32],
  flat: [u32],
  edit next_flat: [u32],
  steps: Steps,
  steps_before: u32,
) -> Ends {
  require flat.size == same.size, next_flat.size == same.size
  claim every k, word in same {
    word > steps.all_bits() or next_flat[k] == u32.wrap(length_after(flat[k], word, steps.count))
  }

  simd512.enable()
  (all_bits, unused_bits) = (steps.all_bits(), u32(32 - steps.count))
  var useless_steps: u32 = 0, ended: u32 = 0, at_bottom: u32 = 0
  var longest_at_bottom: u32 = 0, longest_first_in_middle: u32 = 0
  for k in 0..same.size {
    breaks = same[k] ^ all_bits
    useless_steps +%= u32(same[k].count_ones())
    ended +%= u32((((same[k] <<% 1) | min(flat[k], 1)) & breaks).count_ones())

    first = if breaks == 0 { 0 } else { flat[k] +% u32(breaks.trailing_zeros()) }
    from_bottom = if flat[k] == steps_before { first } else { 0 }
    at_bottom +%= min(from_bottom, 1)
    longest_at_bottom = max(longest_at_bottom, from_bottom)
    longest_first_in_middle = max(longest_first_in_middle, first ^ from_bottom)

    last = u32(breaks.leading_zeros()) -% unused_bits
    next_flat[k] = if breaks == 0 { last +% flat[k] } else { last }
    proof if same[k] <= all_bits { leading_zeros_measure(flat[k], same[k], steps) }
  }

  Ends {
    useless_steps,
    at_bottom,
    in_middle: ended - at_bottom,
    longest_at_bottom,
    longest_first_in_middle,
  }
}

// Says whether a stretch that lies within one of these words could become the example.
fn might_keep_inner(tally: Tally, block: Block, steps: Steps, same: [u32]) -> Bool {
  kept = tally.largest else return true
  if kept.size >= steps.count { return false }

  // One of the same size has to end sooner than the kept one, or as soon and with lower stats.
  span = block.span(steps.axis)
  level_with = kept.at.get(span.stat) - span.value(steps.first)
  wins_tie = might_keep(tally, kept.size, block, steps, steps.first + level_with)
  sooner = (level_with + Int(wins_tie)).clamp(0, steps.count)
  has_stretch(same, steps, kept.size, u32((1 << sooner) - 1))
}

// Says whether any word ends a stretch that's longer than `size`, or that long with its last step
// among `sooner`.
simd fn has_stretch(same: [u32], steps: Steps, size: Int, sooner: u32) -> Bool {
  require 1 <= size < 32

  simd512.enable()

  // Each shift doubles the run of bits that a bit stands for, until that's `size`.
  (a, b, c) = ((size - 1).clamp(0, 1), (size - 2).clamp(0, 2), (size - 4).clamp(0, 4))
  (d, e) = ((size - 8).clamp(0, 8), (size - 16).clamp(0, 16))
  var found: u32 = 0
  for word in same {
    var long = word & (word <<% a)
    long &= long <<% b
    long &= long <<% c
    long &= long <<% d
    long &= long <<% e
    found |= long & ~(word >> 1) & (sooner | (long <<% 1))
  }

  found & (steps.all_bits() >> 1) != 0
}

fn Stretches.offer_examples(
  edit self,
  block: Block,
  steps: Steps,
  same: [u32],
  flat: [u32],
  known: Ends,
) {
  span = block.span(steps.axis)
  for line, word in same {
    breaks = word ^ steps.all_bits()
    var ends = ((word <<% 1) | min(flat[line], 1)) & breaks
    while ends != 0 {
      bit = ends.trailing_zeros()
      ends &= ends - 1
      earlier = breaks & ((u32(1) << bit) - 1)
      size = if earlier == 0 { bit + flat[line] } else { bit - earlier.bit_width() }
      index = steps.first + bit - 1
      is_at_bottom = size == span.start + index - 1
      edit tally = if is_at_bottom { @at_bottom } else { @in_middle }
      longest = if is_at_bottom { known.longest_at_bottom } else { known.longest_first_in_middle }
      if size >= longest and not tally.has_better(size, span.value(index), span.stat) {
        tally.offer(Example { size, at: block.on_line(steps.axis, line, index) }, span.stat)
      }
    }
  }
}
