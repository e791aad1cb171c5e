// Counts the overflows and divisions by zero, and keeps the range of the damage.
import cpu/simd512
import ./blocks { Block, row_or_only, row_size }
import ./formula { Range }
import ./numbers { NumberType }
import ./program { Program }
import ./rows
import ./tally { Tally }

// The lists have a tally for each step. A combination's overflow counts for the first step that
// had one, since the later ones may only have been handed a wrapped number.
pub data Faults { overflows: List<Tally>, zero_divisions: List<Tally>, damage: Range? = none }

pub fn Faults.new(step_count: Size) -> Faults {
  empty = List.filled(step_count, Tally {})
  Faults { overflows: empty, zero_divisions: empty }
}

// `overflow` and `zero` are the blame for sheet `z` of the block.
pub fn Faults.add_sheet(
  edit self,
  block: Block,
  z: Size,
  program: Program,
  overflow: [i32],
  zero: [i32],
) {
  add_blame(edit @overflows, block, z, program, overflow, zero)
  add_blame(edit @zero_divisions, block, z, program, zero, zero)
}

simd fn add_blame(
  edit tallies: [Tally],
  block: Block,
  z: Size,
  program: Program,
  blame: [i32],
  zero: [i32],
) {
  simd512.enable()
  var check = rows.no_blame
  for lane in blame { check = min(check, lane) }
  while check != rows.no_blame {
    var blamed = [u32(0); blocks.max_sheet_size], next = rows.no_blame
    for lane in blame {
      next = min(next, if lane > check { lane } else { rows.no_blame })
    }

    for y in 1..=block.y.size {
      (blames, zeros) = (row_or_only(blame, y), row_or_only(zero, y))
      edit row = blocks.row(edit blamed, y)

      // The game never reaches a check that comes after a division by zero.
      for k in 0..row_size {
        row[k] = if (blames[k] == check) & (check <= zeros[k]) { 1 } else { 0 }
      }
    }

    _ = tallies[program.checks[check].step].add_sheet(block, z, :attack, blamed)
    check = next
  }
}

pub fn Faults.add_scores(edit self, lowest: u32, highest: u32, number_type: NumberType) {
  if lowest > highest { return }
  @widen(Range { low: number_type.low + lowest, high: number_type.low + highest })
}

pub fn Faults.join(edit self, other: Faults) {
  for step, tally in other.overflows { @overflows[step].join(tally, :attack) }
  for step, tally in other.zero_divisions { @zero_divisions[step].join(tally, :attack) }
  if other.damage is some(range) { @widen(range) }
}

pub fn Faults.widen(edit self, range: Range) { @damage = range.joined(@damage else range) }
