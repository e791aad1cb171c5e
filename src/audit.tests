// The model here does the audit in the slow and obvious way, with the plain version.
import ./formula { Range }
import ./plain
import ./samples { any_file, combinations, formula_of }
import ./tally { Example, Tally }

// The model meets the lowest stats first, so it keeps the first of a tie.
fn note(edit tally: Tally, size: Int, at: Combination) {
  tally.count += 1
  if size > (tally.largest?.size else 0) { tally.largest = Example { size, at } }
}

fn model_faults(formula: Formula) -> Faults {
  empty = List.filled(formula.steps.size, Tally {})
  var faults = Faults { overflows: empty, zero_divisions: empty }, damages = List<Int>()
  for at in combinations(formula) {
    working = plain.work(formula, at)
    if working.overflows.first() is some(first) { note(edit faults.overflows[first.step], 1, at) }
    if working.damage() is some(damage) {
      damages.push(damage)
    } else {
      note(edit faults.zero_divisions[working.values.size], 1, at)
    }
  }

  if damages.min() is some(low) and damages.max() is some(high) {
    faults.damage = Range { low, high }
  }

  faults
}

fn model(formula: Formula) -> Audit { Audit { faults: model_faults(formula) } }

test "the audit matches the model, however the lanes are cut" (width: u8) {
  text = any_file()
  trace(text)
  made_up = formula.parse(text)
  expect run(made_up, 1 + Int(width)) == model(made_up)
}

test "an overflow counts for the step that caused it, and not for those it spoils" {
  lines: List<Str> = ["range attack 0..20", "low = attack - 5", "damage = low * 20"]
  overflows = run(formula_of("uint8", lines)).faults.overflows
  expect overflows.map(tally => tally.count) == [5, 3]
  expect overflows.map(tally => tally.largest?.at.attack) == [0, 18]
}

test "one overflow at the very end of the ranges is found" {
  lines: List<Str> = [
    "range attack 1..32",
    "range defense 1..32",
    "range level 1..32",
    "damage = attack * defense * level",
  ]

  at = Combination { attack: 32, defense: 32, level: 32, element: 0 }
  expect run(formula_of("int16", lines)).faults.overflows
    == [Tally { count: 1, largest: Example { size: 1, at } }]
}
