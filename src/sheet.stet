// What the formula came to, for each combination in one sheet of a block.
import cpu/simd512
import ./numbers { NumberType }
import ./rows

pub const clean: u32 = 0
pub const overflowed: u32 = 1

// The combination divided by zero, so it has no damage.
pub const hole: u32 = 2

// A score is how far the damage is above the lowest number of the game's type. A hole's is 0.
// `lowest` and `highest` leave out the holes, and are out of order if there's nothing else.
pub data Sheet {
  scores: List<u32> = [],
  states: List<u32> = [],
  worst_state: u32 = clean,
  lowest: u32 = 0,
  highest: u32 = 0,
}

pub fn Sheet.has_holes(self) -> Bool { @worst_state == hole }

pub data Lanes { scores: [u32], states: [u32] }

pub fn Sheet.from(self, lane: Size) -> Lanes {
  Lanes { scores: @scores[lane..], states: @states[lane..] }
}

pub simd fn Sheet.read(
  edit self,
  damage: [i32],
  overflow: [i32],
  zero: [i32],
  number_type: NumberType,
) {
  require overflow.size == damage.size, zero.size == damage.size

  simd512.enable()
  @scores.grow_to(damage.size, 0)
  @states.grow_to(damage.size, 0)
  edit scores = @scores[..damage.size]
  edit states = @states[..damage.size]
  least = rows.to_lane(number_type.low)
  var worst_state = clean, lowest = u32.max_value(), highest: u32 = 0
  for k in 0..damage.size {
    (score, is_hole) = (u32.wrap(damage[k] -% least), zero[k] != rows.no_blame)
    unless_hole = if overflow[k] == rows.no_blame { clean } else { overflowed }
    state = if is_hole { hole } else { unless_hole }
    scores[k] = if is_hole { 0 } else { score }
    states[k] = state
    worst_state = max(worst_state, state)
    lowest = min(lowest, if is_hole { u32.max_value() } else { score })
    highest = max(highest, if is_hole { 0 } else { score })
  }

  (@worst_state, @lowest, @highest) = (worst_state, lowest, highest)
}
