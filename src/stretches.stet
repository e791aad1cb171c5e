// Finds stretches of a stat along which the damage stays the same.
import bitset { BitSet }
import cpu/simd512
import ./expression { Stat }
import ./formula { Range }
import ./machine { Machine }
import ./rows
import ./tally { Row, Tally }

// An example is the last combination of its stretch, and its size is the steps up to there. A floor
// or a cap usually explains a stretch at an end of the range, so those are kept from hiding the
// ones in the middle. One that covers the whole range is at the top.
pub data Stretches {
  useless_steps: Int = 0,
  at_bottom: Tally = Tally {},
  in_middle: Tally = Tally {},
  at_top: Tally = Tally {},

  // Has n if the nth step up the range changes the outcome of any combination.
  changes: BitSet = BitSet.new(),
}

pub fn Stretches.join(edit self, other: Stretches, swept: Stat) {
  @useless_steps += other.useless_steps
  @at_bottom.join(other.at_bottom, swept)
  @in_middle.join(other.in_middle, swept)
  @at_top.join(other.at_top, swept)
  @changes.add_all(other.changes)
}

// Visits each stretch of the range that changes nothing, whatever the other stats are.
pub fn Stretches.each_dead(self, range: Range, visit: fn(Range)) {
  var start = 0
  while start < range.size() {
    end = @changes.first_from(start + 1) else range.size()
    if end - start > 1 {
      visit(Range { low: range.low + start, high: range.low + end - 1 })
    }

    start = end
  }
}

// What each lane remembers of its sweep. `flat` is the steps since its damage last changed.
pub type Tracker {
  range: Range,
  previous: List<i32>,
  previous_zero: List<i32>,
  flat: List<u32>,
  ended_at_bottom: List<u32>,
  ended_in_middle: List<u32>,
}

pub fn Tracker.new(width: Size, range: Range) -> Tracker {
  (lanes, counts) = (List.filled(width, i32(0)), List.filled(width, u32(0)))

  // Before the first row there's no damage to be the same as, just as after a division by zero.
  Tracker {
    range,
    previous: lanes,
    previous_zero: lanes,
    flat: counts,
    ended_at_bottom: counts,
    ended_in_middle: counts,
  }
}

pub fn Tracker.add_row(edit self, edit found: Stretches, row: Row, machine: Machine) {
  position = row.value - @range.low
  Outcome { same, changed, longest_at_bottom, longest_in_middle } =
    @compare(machine.damage(), machine.blame.zero, u32(position))
  if position == 0 { return }

  found.useless_steps += same
  if changed > 0 { found.changes.add(position) }

  before = Row { ..row, value: row.value - 1 }
  if longest_at_bottom > 0 { found.at_bottom.add_sizes(before, @ended_at_bottom) }
  if longest_in_middle > 0 { found.in_middle.add_sizes(before, @ended_in_middle) }
  if row.value == @range.high { found.at_top.add_sizes(row, @flat) }
}

type Outcome { same: u32, changed: u32, longest_at_bottom: u32, longest_in_middle: u32 }

// Fills in the lengths of the stretches that ended in the row before.
simd fn Tracker.compare(edit self, damage: [i32], zero: [i32], position: u32) -> Outcome {
  require zero.size == damage.size,
    @previous.size == damage.size,
    @previous_zero.size == damage.size
  require @flat.size == damage.size
  require @ended_at_bottom.size == damage.size, @ended_in_middle.size == damage.size

  simd512.enable()
  var same: u32 = 0, changed: u32 = 0, longest_at_bottom: u32 = 0, longest_in_middle: u32 = 0
  for k in 0..damage.size {
    (has_damage, had_damage) = (zero[k] == rows.no_blame, @previous_zero[k] == rows.no_blame)
    is_same = has_damage & had_damage & (damage[k] == @previous[k])
    same +%= if is_same { 1 } else { 0 }
    changed |= if (not is_same) & (has_damage | had_damage) { 1 } else { 0 }

    ended = if is_same { 0 } else { @flat[k] }
    at_bottom = if ended +% 1 == position { ended } else { 0 }
    @ended_at_bottom[k] = at_bottom
    @ended_in_middle[k] = ended ^ at_bottom
    longest_at_bottom = max(longest_at_bottom, at_bottom)
    longest_in_middle = max(longest_in_middle, ended ^ at_bottom)

    @flat[k] = if is_same { @flat[k] +% 1 } else { 0 }
    @previous[k] = damage[k]
    @previous_zero[k] = zero[k]
  }

  Outcome { same, changed, longest_at_bottom, longest_in_middle }
}
