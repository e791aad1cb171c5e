import ./samples { formula_of }

test "a chart shows hits, and marks what goes wrong" {
  formula = formula_of("int8", [
    "range attack 0..5",
    "range level 1..2",
    "element plain 1",
    "element weak 10",
    "damage = attack * element * level * 3 / 2 - defense + 0 / attack",
    `enemy "Bat" hp 100 defense 15 element weak`,
  ])

  expect chart(formula, formula.enemies[0]) == """
      Bat: 100 hp, defense 15, element weak
        attack         level 1            level 2
             0     /0                 /0
             1  never                  7  ██████████
             2      7  ██████████      3  ██████
             3      4  ████████    never  !*
             4      3  ██████      never  *
             5  never  !*             15  ██████████████*

    """
}
