import ./samples { formula_of, whole_block }

// Returns the instruction for the damage, in a block with the lowest `attacks` values of attack.
fn last_of(number_type: Str, step: Str, attacks: Size = 1000) -> Instruction {
  formula = formula_of(number_type, ["range attack 0..999", "range level 1..99", "damage = {step}"])
  compiled = program.compile(formula)
  var plan = Plan(compiled), block = whole_block(formula)
  block.x.size = attacks
  plan.make_for_element(compiled, block)
  register = plan.register(compiled.damage)
  plan.instructions[register]
}

test "each division gets the fastest method that's exact for it" {
  expect last_of("int32", "attack / (10 * 10)") is :scale(_)
  expect last_of("int32", "(attack - 500) / 100") is :divide_by(_, _, true)
  expect last_of("uint32", "(attack - level) / 100") is :divide_by(_, _, false)
  expect last_of("int32", "attack / level") is :divide_small(_, _, _)
  expect last_of("int32", "attack * 9999 / (level + 9)") is :divide_by_guess(_, _, _, _)
  expect last_of("int32", "attack * 9999 / level") is :divide_large(_, _, _)
  expect last_of("uint32", "round_up((attack - level) / 100)") is :divide_large(_, _, _)
}

test "a block leaves out the choices, caps and wraps that its stats don't reach" {
  expect last_of("int32", "if attack < 50 then attack else level", 50) is :stat(:x)
  expect last_of("int32", "if attack < 50 then attack else level", 51) is :choose(_, _, _, _, _)
  expect last_of("int32", "min(attack, 49)", 50) is :stat(:x)
  expect last_of("int16", "attack * level", 331) is not :wrap(_)
  expect last_of("int16", "attack * level", 332) is :wrap(_)
}
