// Counts findings of one kind, and keeps the largest as an example.
part proofs/tally

import masks
import cpu/simd512
import ./blocks { Block, row_size }
import ./expression { Stat }
import ./formula { Combination }

pub data Example { size: Int, at: Combination }
pub data Tally { count: Int = 0, largest: Example? = none }

// Where a sheet's findings are: `lanes` has a bit for each x, and `rows` has one for each y.
pub data Survey { count: u32, largest: u32, lanes: u64, rows: u64 }

pub spec fn is_set(sizes: [u32], x: Int, y: Int) -> Bool {
  (sizes.get(y * row_size + x) else 0) != 0
}

// How many of a sheet's lanes aren't 0, in rows 1 to `rows` and lanes 1 to `lanes`.
pub spec fn count_own(sizes: [u32], lanes: Int, rows: Int) -> Int {
  claim result >= 0

  if rows <= 0 {
    0
  } else {
    count_own(sizes, lanes, rows - 1) + count_in_row(sizes, lanes, rows)
  }
}

pub spec fn count_in_row(sizes: [u32], lanes: Int, y: Int) -> Int {
  claim 0 <= result <= max(lanes, 0)

  if lanes <= 0 {
    0
  } else {
    count_in_row(sizes, lanes - 1, y) + Int(is_set(sizes, lanes, y))
  }
}

// Adds a finding for each of the block's own combinations in sheet `z` whose size isn't 0.
pub fn Tally.add_sheet(edit self, block: Block, z: Size, swept: Stat, sizes: [u32]) -> Survey {
  claim if block.x.size < row_size {
    @count == old @count + count_own(sizes, block.x.size, block.y.size)
  }

  found = survey(block, sizes)
  @count += found.count
  size = Int(found.largest)
  if size > 0 and @would_keep(Example { size, at: block.at(1, 1, z) }, swept) {
    (next_x, next_y) =
      (Example { size, at: block.at(2, 1, z) }, Example { size, at: block.at(1, 2, z) })
    (x, y) = first_with(found.largest, block, sizes, next_x.rank(swept) < next_y.rank(swept))
    @offer(Example { size, at: block.at(x, y, z) }, swept)
  }

  found
}

simd fn survey(block: Block, sizes: [u32]) -> Survey {
  claim if block.x.size < row_size { result.count == count_own(sizes, block.x.size, block.y.size) }

  simd512.enable()
  own = block.own_lanes()
  var count: u32 = 0, lanes: u64 = 0, rows: u64 = 0, largest_by_lane = [u32(0); row_size]
  own_bits = masks.bitmask_x64(k => own[k] != 0)
  for y in 1..block.y.size + 1 {
    row = blocks.row(sizes, y)
    for k in 0..row_size { largest_by_lane[k] = max(largest_by_lane[k], row[k]) }
    bits = masks.bitmask_x64(k => row[k] != 0) & own_bits
    proof if block.x.size < row_size { ones_count_row(bits, sizes, block.x.size, y) }

    count += u32(bits.count_ones())
    lanes |= bits
    rows |= u64(Int(bits != 0)) << y
  }

  var largest: u32 = 0
  for k in 0..row_size { largest = max(largest, largest_by_lane[k] & own[k]) }
  Survey { count, largest, lanes, rows }
}

// Returns the x and y of the first of the block's own lanes that has this size. That's the one with
// the lowest x, unless the search goes `row_by_row`.
simd fn first_with(size: u32, block: Block, sizes: [u32], row_by_row: Bool) -> (Int, Int) {
  simd512.enable()
  own = block.own_lanes()
  var first = (row_size, 0)
  for y in 1..=block.y.size {
    row = blocks.row(sizes, y)
    x = masks.first_set_bit(masks.bitmask_x64(k => (row[k] & own[k]) == size))
    if x < first.0 {
      first = (x, y)
      if row_by_row { break }
    }
  }

  first
}

pub fn Tally.join(edit self, other: Tally, swept: Stat) {
  claim @count == old @count + other.count

  @count += other.count
  if other.largest is some(example) { @offer(example, swept) }
}

// Says whether the kept example beats any of this size, with the swept stat at this value.
pub fn Tally.has_better(self, size: Int, value: Int, swept: Stat) -> Bool {
  @largest is some(kept) and (-kept.size, Int(kept.at.get(swept))) < (-size, value)
}

pub fn Tally.would_keep(self, example: Example, swept: Stat) -> Bool {
  kept = @largest else return true
  example.rank(swept) < kept.rank(swept)
}

pub fn Tally.offer(edit self, example: Example, swept: Stat) {
  if @would_keep(example, swept) { @largest = example }
}

// A tie goes to the lowest stats, so that a report doesn't depend on how the work was divided.
fn Example.rank(self, swept: Stat) -> (Int, Int, Int, Int, Int, Int) {
  (-@size, @at.get(swept), @at.attack, @at.defense, @at.level, @at.element)
}
