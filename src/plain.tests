import sim
import ./samples { any_rounded, formula_of }

fn worked(number_type: Str, lines: [Str], attack: Value) -> Working {
  work(formula_of(number_type, lines), Combination { attack, defense: 20, level: 3, element: 0 })
}

test "each step sees the ones above it" {
  lines: List<Str> = [
    "element weak 150",
    "base = max(attack * level - defense, 1)",
    "damage = min(round_up(base * element / 100), 999)",
  ]

  expect worked("int32", lines, 9) == Working { values: [7, 11] }
  expect worked("int32", lines, 2).damage() == 2
  expect worked("int32", lines, 500).damage() == 999
}

test "an overflow wraps, even if a cap comes later in its step" {
  working = worked("uint16", ["same = attack", "damage = min(same - defense, 9999)"], 19)
  expect working.damage() == 9999
  expect working.overflows
    == [Overflow { step: 1, operator: :subtract, left: 19, right: 20, exact: -1, wrapped: 65_535 }]
  expect worked("int8", ["damage = attack / -1"], -128).overflows.size == 1
}

test "a division by zero leaves no damage" {
  working = worked("int32", ["gap = attack - defense", "share = 100 / gap", "damage = 1"], 20)
  expect working == Working { values: [0], divided_by_zero: true }
  expect working.damage() is none
}

test "the side of an `if` that isn't taken can't go wrong" {
  lines: List<Str> = ["damage = if attack > 0 then 100 / attack + 100 * 100 else 5"]
  expect worked("int8", lines, 0) == Working { values: [5] }
}

test "a rounding function rounds the exact fraction, or is refused for its divisions" (_run: u32) {
  rounded = any_rounded()
  place = sim.one_of(["_", "0 / 2 / 3 + _", "_ / 1 / 1", "max(_, -9999999)", "round(_ / 1)"])
  step = "damage = {place.replace("_", rounded.text)}"
  trace(step)
  ranges = "range attack 1..1\nrange defense 1..1\nrange level 1..1"
  _ = formula.parse("numbers int32\n{step}\n{ranges}") catch e {
    expect rounded.divisions > 1 and e.line == 2
    return
  }

  expect worked("int32", [step], 1).damage()
    == numbers.divide(rounded.top, rounded.bottom, rounded.rounding)
  expect rounded.divisions == 1
}
