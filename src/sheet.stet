// What the formula came to, for each combination in one sheet of a block.
import cpu/simd512
import ./blocks { Block, lane, row_or_only, row_size }
import ./machine { Machine }
import ./numbers { NumberType }
import ./rows

pub const clean: u32 = 0
pub const overflowed: u32 = 1

// The combination divided by zero, so it has no damage.
pub const hole: u32 = 2

// A score is how far the damage is above the lowest number of the game's type. A hole's is 0.
// `lowest` and `highest` leave out the holes, and are out of order if there's nothing else.
pub data Sheet {
  scores: List<u32> = [],
  states: List<u32> = [],
  worst_state: u32 = clean,
  lowest: u32 = 0,
  highest: u32 = 0,
}

pub fn Sheet.has_holes(self) -> Bool { @worst_state == hole }

// Says whether it has all of a block's rows, and `worst_state` is true of them.
pub spec fn Sheet.covers(self, block: Block) -> Bool {
  size = (block.y.size + 1) * row_size
  @scores.size >= size
    and @states.size >= size
    and @worst_state <= hole
    and every k in 0..size { @states[k] <= @worst_state }
}

pub data Lanes { scores: [u32], states: [u32] }

pub fn Sheet.from(self, first: Size) -> Lanes {
  Lanes { scores: @scores[first..], states: @states[first..] }
}

pub spec fn Sheet.has_worst_state(self) -> Bool {
  @worst_state <= hole and every state in @states { state <= @worst_state }
}

spec fn state_for(overflow: i32, zero: i32) -> u32 {
  if zero != rows.no_blame { hole } else if overflow != rows.no_blame { overflowed } else { clean }
}

// Reads the sheet that the machine has just run. `damage` is room to work in.
pub simd fn Sheet.read(edit self, machine: Machine, edit damage: [i32], number_type: NumberType) {
  claim if (old self).has_worst_state() and damage.size % row_size == 0 { @has_worst_state() }
  claim every k, bits in damage {
    if @states[k] != hole {
      @scores[k] == u32.wrap(bits - number_type.low) and @lowest <= @scores[k] <= @highest
    }
  }

  claim if (old self).has_worst_state() {
    every k in 0..blocks.lane_count(damage.size) {
      @states[k]
        == if machine.may_go_wrong {
          state_for(lane(machine.overflow(), k), lane(machine.zero(), k))
        } else {
          clean
        }
    }
  }

  simd512.enable()
  machine.damage(edit damage)
  @scores.grow_to(damage.size, 0)
  @states.grow_to(damage.size, clean)
  if machine.may_go_wrong {
    @read_blame(machine.overflow(), machine.zero(), damage.size)
  } else if @worst_state != clean {
    @states.fill(clean)
    @worst_state = clean
  }

  edit scores = @scores[..damage.size]
  (states, least) = (@states[..damage.size], rows.to_lane(number_type.low))
  var lowest = u32.max_value(), highest: u32 = 0
  for k in 0..damage.size {
    score = if states[k] == hole { 0 } else { u32.wrap(damage[k] -% least) }
    scores[k] = score
    lowest = min(lowest, if states[k] == hole { u32.max_value() } else { score })
    highest = max(highest, score)
  }

  (@lowest, @highest) = (lowest, highest)
}

simd fn Sheet.read_blame(edit self, overflows: [i32], zeros: [i32], size: Size) {
  claim @states.size == min((old @states).size, size) and @scores == old @scores
  claim every k in 0..blocks.lane_count(size) {
    @states[k] == state_for(lane(overflows, k), lane(zeros, k))
  }

  claim if size % row_size == 0 { @has_worst_state() }

  simd512.enable()
  @states.truncate(size)
  for y in 0..size / row_size {
    (overflow, zero) = (row_or_only(overflows, y), row_or_only(zeros, y))
    edit states = blocks.row(edit @states, y)
    for k in 0..row_size {
      unless_hole = if overflow[k] == rows.no_blame { clean } else { overflowed }
      states[k] = if zero[k] == rows.no_blame { unless_hole } else { hole }
    }
  }

  var worst_state = clean
  for state in @states { worst_state = max(worst_state, state) }

  @worst_state = worst_state
}

// Writes how far each score is above `least`, which has to be less than 2^16.
pub simd fn Sheet.narrow(self, edit out: [u16], least: u32) {
  claim every k, narrowed in out { narrowed == u16.wrap(@scores[k] - least) }

  simd512.enable()
  scores = @scores[..out.size]
  for k in 0..out.size { out[k] = u16.wrap(scores[k] -% least) }
}
