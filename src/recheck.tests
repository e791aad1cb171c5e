import ./samples { formula_of }

test "a stretch isn't confirmed if the damage differs anywhere along it" {
  (odd, other) = (each(1..=9), each("8", "7 / (attack - attack)"))
  step = "damage = if attack == {odd} then {other} else 7"
  made_up = formula_of("int8", ["range attack 1..9", step])
  at = Combination { attack: 9, defense: 1, level: 1, element: 0 }
  expect stays_at(7, made_up, at, :attack, Range { low: 2, high: 8 }) == (odd is 1 | 9)
  expect stays_at(7, made_up, at, :attack, made_up.attack, most: 3) == (odd is not 1 | 5 | 9)
}
