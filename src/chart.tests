import ./samples { formula_of }

test "samples take in both ends of a range, with no repeats" {
  expect samples(Range { low: 1, high: 99 }, 3) == [1, 50, 99]
  expect samples(Range { low: -1, high: 1 }, 11) == [-1, 0, 1]
  expect samples(Range { low: 7, high: 7 }, 3) == [7]
  expect samples(Range { low: 0, high: 4_294_967_295 }, 3) == [0, 2_147_483_647, 4_294_967_295]
}

test "a chart shows hits, and marks what goes wrong" {
  formula = formula_of("int8", [
    "range attack 0..5",
    "range level 1..2",
    "element plain 1",
    "element weak 10",
    "damage = attack * element * level * 3 / 2 - defense + 0 / attack",
    `enemy "Bat" hp 100 defense 15 element weak`,
  ])

  expect chart(formula, formula.enemies[0]) == """
      Bat: 100 hp, defense 15, element weak
        attack         level 1            level 2
             0     /0                 /0
             1  never                  7  ██████████
             2      7  ██████████      3  ██████
             3      4  ████████    never  !*
             4      3  ██████      never  *
             5  never  !*             15  ██████████████*

    """
}
