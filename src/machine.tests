import ./plain
import ./samples { any_file, combinations, formula_of }

// Compares every combination's damage and blame with the plain version's, sweeping each stat.
fn expect_same_as_plain(formula: Formula) {
  compiled = program.compile(formula)
  for stat in Stat.all {
    (plan, range) = (Plan(compiled, stat), formula.range(stat))
    lanes = combinations(formula).filter(at => at.get(stat) == range.low)
    var machine = Machine(plan, formula, lanes)
    for value in range.low..=range.high {
      machine.run(value)
      for k, lane in lanes {
        working = plain.work(formula, lane.with_stat(stat, value))
        (overflow, zero) = (machine.blame.overflow[k], machine.blame.zero[k])
        if zero == rows.no_blame {
          expect rows.from_lane(machine.damage()[k], formula.number_type) == working.damage()
        } else {
          expect working.divided_by_zero and compiled.checks[zero].step == working.values.size
        }

        blamed: Size? = if overflow < zero { compiled.checks[overflow].step } else { none }
        expect blamed == working.overflows.first()?.step
      }
    }
  }
}

test "SIMD damage and blame match the plain version, for made-up formulas" (_run: u32) {
  text = any_file()
  trace(text)
  expect_same_as_plain(formula.parse(text))
}

test "the side of an `if` that a lane doesn't take gets no blame" {
  expect_same_as_plain(formula_of("int8", [
    "range attack -3..3",
    "range level 0..2",
    "damage = if attack != 0 then (if level == 2 then 100 * attack else 9 / attack) else 9 / level",
  ]))
}

test "a step that's worked out once doesn't take the blame from an earlier one" {
  expect_same_as_plain(formula_of("uint8", [
    "range attack 0..3",
    "range level 0..3",
    "first = attack * 100",
    "second = level * 100 / attack",
    "damage = first + second + 9 / level",
  ]))
}
