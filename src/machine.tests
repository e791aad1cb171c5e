import ./blocks { row_or_only }
import ./expression { Stat }
import ./formula { Formula }
import ./plain
import ./samples { any_file, formula_of, whole_block }

// Compares every combination's damage and blame with the plain version's, with each stat along each
// axis.
fn expect_same_as_plain(formula: Formula) {
  compiled = program.compile(formula)
  var machine = Machine(compiled)
  for stat in Stat.all {
    for element in 0..formula.element_count() {
      block = whole_block(formula, stat, element)
      if element == 0 { machine.share(compiled, block) }
      machine.start(compiled, block)
      for z in 1..=block.z.size {
        machine.run(block, z)
        expect_sheet(formula, compiled, machine, block, z)
      }
    }
  }
}

fn expect_sheet(formula: Formula, compiled: Program, machine: Machine, block: Block, z: Size) {
  var damage = List.filled(block.sheet_size(), i32(0))
  machine.damage(edit damage)
  for y in 1..=block.y.size {
    for x in 1..=block.x.size {
      working = plain.work(formula, block.at(x, y, z))
      (overflow, zero) = (row_or_only(machine.overflow(), y)[x], row_or_only(machine.zero(), y)[x])
      if zero == rows.no_blame {
        expect rows.from_lane(blocks.row(damage, y)[x], formula.number_type) == working.damage()
      } else {
        expect working.divided_by_zero and compiled.checks[zero].step == working.values.size
      }

      blamed: Size? = if overflow < zero { compiled.checks[overflow].step } else { none }
      expect blamed == working.overflows.first()?.step
    }
  }
}

test "SIMD damage and blame match the plain version, for made-up formulas" (_run: u32) {
  text = any_file()
  trace(text)
  expect_same_as_plain(formula.parse(text))
}

test "the side of an `if` that a lane doesn't take gets no blame" {
  expect_same_as_plain(formula_of("int8", [
    "range attack -3..3",
    "range level 0..2",
    "damage = if attack != 0 then (if level == 2 then 100 * attack else 9 / attack) else 9 / level",
  ]))
}

test "a step that's worked out once doesn't take the blame from an earlier one" {
  expect_same_as_plain(formula_of("uint8", [
    "range attack 0..3",
    "range level 0..3",
    "first = attack * 100",
    "second = level * 100 / attack",
    "damage = first + second + 9 / level",
  ]))
}

test "what's kept for the elements isn't overwritten by the next sheet's work" {
  expect_same_as_plain(formula_of("int8", [
    "range defense 100..103",
    "range level 1..3",
    "element plain 1",
    "element absorb -1",
    "damage = max(defense / level, 40) * element",
  ]))
}
