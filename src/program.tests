import ./samples { formula_of }

fn compiled(number_type: Str, step: Str) -> Program {
  compile(formula_of(number_type, ["range attack 0..999", "range level 1..99", "damage = {step}"]))
}

test "only an operation that might go wrong is checked" {
  expect compiled("int32", "attack * level / level").checks.is_empty()
  expect compiled("int16", "attack * level").checks.map(check => check.danger is :overflow)
    == [true]
  expect compiled("int32", "level / attack").checks.map(check => check.danger is :zero_divisor)
    == [true]
}

test "repeated work is done once" {
  program = compiled("int32", "attack * level + attack * level")
  expect program.nodes.count(node => node is :operation(:multiply, _, _)) == 1
}

fn kept_by(sums: Int) -> Int {
  terms = List.filled_by(sums, n => "(attack + {n}) * element").join(" + ")
  damage = "damage = {terms}"
  lines: List<Str> = ["range attack 0..999", "element a 1", "element b 2", damage]
  compile(formula_of("int32", lines)).stages.kept.size
}

test "the elements share their work, unless there's too much to keep" {
  expect kept_by(max_kept) == max_kept and kept_by(max_kept + 1) == 0
}
