// What the formula came to, for each combination in one sheet of a block.
import cpu/simd512
import ./blocks { Block, row_or_only, row_size }
import ./machine { Machine }
import ./numbers { NumberType }
import ./rows

pub const clean: u32 = 0
pub const overflowed: u32 = 1

// The combination divided by zero, so it has no damage.
pub const hole: u32 = 2

// A score is how far the damage is above the lowest number of the game's type. A hole's is 0.
// `lowest` and `highest` leave out the holes, and are out of order if there's nothing else.
pub data Sheet {
  scores: List<u32> = [],
  states: List<u32> = [],
  worst_state: u32 = clean,
  lowest: u32 = 0,
  highest: u32 = 0,
}

pub fn Sheet.has_holes(self) -> Bool { @worst_state == hole }

pub data Lanes { scores: [u32], states: [u32] }

pub fn Sheet.from(self, lane: Size) -> Lanes {
  Lanes { scores: @scores[lane..], states: @states[lane..] }
}

// Reads the sheet that the machine has just run.
pub simd fn Sheet.read(edit self, machine: Machine, block: Block, number_type: NumberType) {
  simd512.enable()
  @scores.grow_to(block.sheet_size(), 0)
  @states.grow_to(block.sheet_size(), clean)
  var all_damage = [i32(0); blocks.max_sheet_size]
  machine.damage(edit all_damage[..block.sheet_size()])
  least = rows.to_lane(number_type.low)
  (overflows, zeros) = (machine.overflow(), machine.zero())
  for y in 0..=block.y.size {
    (damage, overflow, zero) =
      (row_or_only(all_damage, y), row_or_only(overflows, y), row_or_only(zeros, y))
    edit scores = blocks.row(edit @scores, y)
    edit states = blocks.row(edit @states, y)
    for k in 0..row_size {
      unless_hole = if overflow[k] == rows.no_blame { clean } else { overflowed }
      states[k] = if zero[k] == rows.no_blame { unless_hole } else { hole }
      scores[k] = if zero[k] == rows.no_blame { u32.wrap(damage[k] -% least) } else { 0 }
    }
  }

  (scores, states) = (@scores[..block.sheet_size()], @states[..block.sheet_size()])
  var worst_state = clean, lowest = u32.max_value(), highest: u32 = 0
  for k in 0..block.sheet_size() {
    worst_state = max(worst_state, states[k])
    lowest = min(lowest, if states[k] == hole { u32.max_value() } else { scores[k] })
    highest = max(highest, scores[k])
  }

  (@worst_state, @lowest, @highest) = (worst_state, lowest, highest)
}
