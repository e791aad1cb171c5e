// Counts the overflows and divisions by zero in each row, and finds the range of the damage.
import cpu/simd512
import ./formula { Range }
import ./machine { Machine }
import ./program { Program }
import ./rows
import ./tally { Row, Tally }

// The lists have a tally for each step. A combination's overflow counts for the first step that
// had one, since the later ones may only have been handed a wrapped number.
pub data Faults { overflows: List<Tally>, zero_divisions: List<Tally>, damage: Range? = none }

pub fn Faults.new(step_count: Size) -> Faults {
  empty = List.filled(step_count, Tally {})
  Faults { overflows: empty, zero_divisions: empty }
}

pub fn Faults.add_row(edit self, row: Row, program: Program, machine: Machine) {
  zero = machine.blame.zero[..]
  for index, check in program.checks {
    is_overflow = check.danger is :overflow(_, _, _)
    blame = if is_overflow { machine.blame.overflow[..] } else { zero }
    edit tally = if is_overflow { @overflows[check.step] } else { @zero_divisions[check.step] }
    count = count_blamed(i32(index), blame, zero)
    tally.add(row, count, 1, k => is_blamed(i32(index), blame[k], zero[k]))
  }

  (number_type, key) = (program.number_type, rows.order_key(program.number_type))
  (low, high) = extremes(machine.damage(), zero, key)
  if low <= high {
    @widen(Range {
      low: rows.from_lane(low ^ key, number_type),
      high: rows.from_lane(high ^ key, number_type),
    })
  }
}

pub fn Faults.join(edit self, other: Faults) {
  for step, tally in other.overflows { @overflows[step].join(tally, :attack) }
  for step, tally in other.zero_divisions { @zero_divisions[step].join(tally, :attack) }
  if other.damage is some(range) { @widen(range) }
}

fn Faults.widen(edit self, range: Range) {
  known = @damage else range
  @damage = Range { low: min(known.low, range.low), high: max(known.high, range.high) }
}

// The game never reaches a check that comes after a division by zero.
inline fn is_blamed(check: i32, blame: i32, zero: i32) -> Bool {
  (blame == check) & (check <= zero)
}

simd fn count_blamed(check: i32, blame: [i32], zero: [i32]) -> u32 {
  require blame.size == zero.size

  simd512.enable()
  var count: u32 = 0
  for k in 0..blame.size {
    count +%= if is_blamed(check, blame[k], zero[k]) { 1 } else { 0 }
  }

  count
}

// Returns the least and greatest damage, XORed with `key`. They're out of order if there's none.
simd fn extremes(damage: [i32], zero: [i32], key: i32) -> (i32, i32) {
  require damage.size == zero.size

  simd512.enable()
  var low = i32.max_value(), high = i32.min_value()
  for k in 0..damage.size {
    (score, has_damage) = (damage[k] ^ key, zero[k] == rows.no_blame)
    low = min(low, if has_damage { score } else { i32.max_value() })
    high = max(high, if has_damage { score } else { i32.min_value() })
  }

  (low, high)
}
