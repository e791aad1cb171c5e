import ./samples { formula_of }

fn compiled(number_type: Str, step: Str) -> Program {
  compile(formula_of(number_type, ["range attack 0..999", "range level 1..99", "damage = {step}"]))
}

test "only an operation that might go wrong is checked" {
  expect compiled("int32", "attack * level / level").checks.is_empty()
  expect compiled("int16", "attack * level").checks.map(check => check.danger is :overflow)
    == [true]
  expect compiled("int32", "level / attack").checks.map(check => check.danger is :zero_divisor)
    == [true]
}

test "repeated work is done once" {
  program = compiled("int32", "attack * level + attack * level")
  expect program.nodes.count(node => node is :operation(:multiply, _, _)) == 1
}
