import ./samples { formula_of }

test "a chart shows hits, and marks what goes wrong" {
  formula = formula_of("int8", [
    "range attack 0..5",
    "range level 1..2",
    "element plain 1",
    "element weak 10",
    "damage = attack * element * level * 3 / 2 - defense + 0 / attack",
    `enemy "Bat" hp 100 defense 15 element weak`,
  ])

  expect chart(formula, formula.enemies[0]) == """
      Bat: 100 hp, defense 15, element weak
        attack         level 1            level 2
             0     /0                 /0
             1  never                  7  ██████████
             2      7  ██████████      3  ██████
             3      4  ████████    never  !*
             4      3  ██████      never  *
             5  never  !*             15  ██████████████*

    """
}

test "each row and column shows its own hits, and only more hits are marked" {
  formula = formula_of("int16", [
    "range attack 1..6",
    "range level 1..3",
    "damage = if attack == 5 then level else min(attack, 3) * level + defense",
    `enemy "Bat" hp 20 defense 1`,
  ])

  rows = chart(formula, formula.enemies[0])
    .lines()
    .map(line => line.replace("█", "").words().list().join(" "))
  expect rows[1..] == [
    "attack level 1 level 2 level 3",
    "1 10 7 5",
    "2 7 4 3",
    "3 5 3 2",
    "4 5 3 2",
    "5 20 ! 10 ! 7 !",
    "6 5 3 2",
  ]
}
