import ./samples { formula_of }

fn compiled(number_type: Str, step: Str) -> Program {
  compile(formula_of(number_type, ["range attack 0..999", "range level 1..99", "damage = {step}"]))
}

test "only an operation that might go wrong is checked" {
  expect compiled("int32", "attack * level / level").checks.is_empty()
  expect compiled("int16", "attack * level").checks.map(check => check.danger is :overflow(_, _, _))
    == [true]
  expect compiled("int32", "level / attack").checks.map(check => check.danger is :zero_divisor(_))
    == [true]
}

test "each division gets the fastest method that's exact for it" {
  expect last_of("int32", "attack / (10 * 10)") is :divide_by(_, _, false)
  expect last_of("int32", "attack / level") is :divide_small(_, _, _)
  expect last_of("int32", "attack * 9999 / level") is :divide_large(_, _, _)
  expect last_of("uint32", "round_up((attack - level) / 100)") is :divide_large(_, _, _)
}

fn last_of(number_type: Str, step: Str) -> Instruction {
  program = compiled(number_type, step)
  program.instructions[program.damage]
}

test "repeated work is done once" {
  program = compiled("int32", "attack * level + attack * level")
  expect program.instructions.count(instruction => instruction is :combine(:multiply, _, _)) == 1
}
