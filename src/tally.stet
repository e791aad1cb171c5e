// Counts findings of one kind, and keeps the largest as an example.
import cpu/simd512
import ./expression { Stat }
import ./formula { Combination }
import ./numbers { Value }

pub data Example { size: Int, at: Combination }
pub data Tally { count: Int = 0, largest: Example? = none }

// The combinations in a row: each of `lanes`, with the swept stat at `value`.
pub data Row { lanes: [Combination], swept: Stat, value: Value }

// Adds `count` findings from a row. The largest has this size, and `is_largest` tells its lane.
pub inline fn Tally.add(edit self, row: Row, count: Int, size: Int, is_largest: fn(Int) -> Bool) {
  if count == 0 { return }
  @count += count

  // Looking for the lane is slow, so it's only done if the example might be kept.
  if @largest is some(kept) and (-kept.size, kept.at.get(row.swept)) < (-size, row.value) { return }
  var lane = 0
  while not is_largest(lane) { lane += 1 }
  @offer(Example { size, at: row.lanes[lane].with_stat(row.swept, row.value) }, row.swept)
}

// Adds a finding for each lane whose size isn't 0.
pub fn Tally.add_sizes(edit self, row: Row, sizes: [u32]) {
  (count, largest) = count_and_largest(sizes)
  @add(row, count, largest, k => sizes[k] == largest)
}

simd fn count_and_largest(sizes: [u32]) -> (u32, u32) {
  simd512.enable()
  var count: u32 = 0, largest: u32 = 0
  for size in sizes {
    count +%= min(size, 1)
    largest = max(largest, size)
  }

  (count, largest)
}

pub fn Tally.join(edit self, other: Tally, swept: Stat) {
  @count += other.count
  if other.largest is some(example) { @offer(example, swept) }
}

fn Tally.offer(edit self, example: Example, swept: Stat) {
  if @largest is some(kept) and kept.rank(swept) <= example.rank(swept) { return }
  @largest = example
}

// A tie goes to the lowest stats, so that a report doesn't depend on how the work was divided.
fn Example.rank(self, swept: Stat) -> (Int, Int, Int, Int, Int, Int) {
  (-@size, @at.get(swept), @at.attack, @at.defense, @at.level, @at.element)
}
