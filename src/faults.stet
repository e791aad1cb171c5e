// Counts the overflows and divisions by zero, and keeps the range of the damage.
import cpu/simd512
import ./blocks { Block, row_or_only, row_size }
import ./formula { Range }
import ./numbers { NumberType }
import ./program { Program }
import ./rows
import ./tally { Tally, count_own, is_set }

// The lists have a tally for each step. A combination's overflow counts for the first step that
// had one, since the later ones may only have been handed a wrapped number.
pub data Faults { overflows: List<Tally>, zero_divisions: List<Tally>, damage: Range? = none }

pub fn Faults.new(step_count: Size) -> Faults {
  empty = List.filled(step_count, Tally {})
  Faults { overflows: empty, zero_divisions: empty }
}

// A sheet with a 1 in each lane that blames one of the step's checks, among those before `end`.
pub spec fn blamed_on(step: Int, program: Program, blame: [i32], zero: [i32], end: Int) -> [u32] {
  opaque

  claim every y in 1..blocks.max_rows {
    every x in 0..row_size {
      is_set(result, x, y) == blames(step, program, blame, zero, end, y * row_size + x)
    }
  }

  range_list(0, blocks.max_sheet_size)
    .map(k => if blames(step, program, blame, zero, end, k) { u32(1) } else { 0 })
}

pub spec fn blames(
  step: Int,
  program: Program,
  blame: [i32],
  zero: [i32],
  end: Int,
  k: Int,
) -> Bool {
  check = blocks.lane(blame, k)
  check < end and check <= blocks.lane(zero, k) and program.checks.get(check)?.step == step
}

// Says whether each step's count has gone up by the block's own lanes that blame it.
pub spec fn adds_blamed(
  after: [Tally],
  before: [Tally],
  block: Block,
  program: Program,
  blame: [i32],
  zero: [i32],
  end: Int,
) -> Bool {
  is_whole = blame.size == row_size or blame.size == (block.y.size + 1) * row_size
  after.size == before.size
    and (not (is_whole and block.has_sizes_in_limits()) or every step in 0..after.size {
      after[step].count
        == before[step].count
          + count_own(blamed_on(step, program, blame, zero, end), block.x.size, block.y.size)
    })
}

// `overflow` and `zero` are the blame for sheet `z` of the block.
pub fn Faults.add_sheet(
  edit self,
  block: Block,
  z: Size,
  program: Program,
  overflow: [i32],
  zero: [i32],
) {
  claim adds_blamed(@overflows, old @overflows, block, program, overflow, zero, rows.no_blame)
  claim adds_blamed(@zero_divisions, old @zero_divisions, block, program, zero, zero, rows.no_blame)

  add_blame(edit @overflows, block, z, program, overflow, zero)
  add_blame(edit @zero_divisions, block, z, program, zero, zero)
}

simd fn add_blame(
  edit tallies: [Tally],
  block: Block,
  z: Size,
  program: Program,
  blame: [i32],
  zero: [i32],
) {
  claim adds_blamed(tallies, old tallies, block, program, blame, zero, rows.no_blame)

  simd512.enable()
  var check = rows.no_blame
  for done, lane in blame {
    invariant every k in 0..done { check <= blame[k] }

    check = min(check, lane)
  }

  spec applies = block.has_sizes_in_limits()
    and (blame.size == row_size or blame.size == (block.y.size + 1) * row_size)
  prove every step in 0..tallies.size {
    if applies {
      count_own(blamed_on(step, program, blame, zero, check), block.x.size, block.y.size) == 0
    }
  } by {
    tally.counts_nothing(blamed_on(step, program, blame, zero, check), block.x.size, block.y.size)
  }

  while check != rows.no_blame {
    var blamed = [u32(0); blocks.max_sheet_size], next = rows.no_blame
    for done, lane in blame {
      invariant next > check and every k in 0..done { blame[k] <= check or next <= blame[k] }

      next = min(next, if lane > check { lane } else { rows.no_blame })
    }

    for y in 1..block.y.size + 1 {
      invariant every k in row_size..min(y * row_size, blocks.max_sheet_size) {
        (blamed[k] != 0) == (blocks.lane(blame, k) == check and check <= blocks.lane(zero, k))
      }

      (checks, zeros) = (row_or_only(blame, y), row_or_only(zero, y))
      edit row = blocks.row(edit blamed, y)

      // The game never reaches a check that comes after a division by zero.
      for k in 0..row_size {
        row[k] = if (checks[k] == check) & (check <= zeros[k]) { 1 } else { 0 }
      }
    }

    _ = tallies[program.checks[check].step].add_sheet(block, z, :attack, blamed)
    prove every step in 0..tallies.size {
      if applies {
        count_own(blamed_on(step, program, blame, zero, next), block.x.size, block.y.size)
          == count_own(blamed_on(step, program, blame, zero, check), block.x.size, block.y.size)
            + if step == program.checks[check].step {
              count_own(blamed, block.x.size, block.y.size)
            } else {
              0
            }
      }
    } by {
      (after, before) =
        (blamed_on(step, program, blame, zero, next), blamed_on(step, program, blame, zero, check))
      if step == program.checks[check].step {
        tally.counts_add(after, before, blamed, block.x.size, block.y.size)
      } else {
        tally.same_count(after, before, block.x.size, block.y.size)
      }
    }

    check = next
  }
}

pub fn Faults.add_scores(edit self, lowest: u32, highest: u32, number_type: NumberType) {
  if lowest > highest { return }
  @widen(Range { low: number_type.low + lowest, high: number_type.low + highest })
}

pub fn Faults.join(edit self, other: Faults) {
  for step, found in other.overflows { @overflows[step].join(found, :attack) }
  for step, found in other.zero_divisions { @zero_divisions[step].join(found, :attack) }
  if other.damage is some(range) { @widen(range) }
}

pub fn Faults.widen(edit self, range: Range) { @damage = range.joined(@damage else range) }
