// The levels at which an enemy is met.
import server/scenarios
import ../main { audit_of, printout_of, refusal }

with scenarios

const early_game = """
  numbers int16
  damage = max(attack * 2 + level - defense, 1)
  range attack 19..26
  range defense 0..40
  range level 1..20

  """

test "an upgrade isn't judged at levels where the enemy isn't met" {
  file = early_game + """
    range strength 5..6
    weapon "Iron Sword" attack 20
    weapon "Twin Blades" attack 14 strikes 2 from "Iron Sword"
    enemy "Slime" hp 100 defense 2 levels 1..5
    enemy "Golem" hp 200 defense 30 levels 16..20
    """

  expected = """
    WEAPON UPGRADES
      Iron Sword to Twin Blades, 20 cases: 20 better.
        Fewer turns in 11, more in 0.

    PASSED: no overflows, divisions by zero or backward results.
    """

  last_chart = """
      Golem: 200 hp, defense 30, levels 16..20
        attack     level 16           level 18          level 20
            19  9  ██████████████  8  █████████████  8  █████████████
            20  8  █████████████   8  █████████████  7  █████████████
            21  8  █████████████   7  █████████████  7  █████████████
            22  7  █████████████   7  █████████████  6  ████████████
            23  7  █████████████   6  ████████████   6  ████████████
            24  6  ████████████    6  ████████████   6  ████████████
            25  6  ████████████    6  ████████████   5  ███████████
            26  6  ████████████    5  ███████████    5  ███████████
    """

  printout = printout_of(file)
  expect printout.exit_code == 0 and printout.ending("WEAPON UPGRADES") == expected
  expect printout.charts.last() == last_chart
}

test "an enemy with no levels is met along the whole range" {
  file = early_game + """
    range strength 5..6
    weapon "Iron Sword" attack 20
    weapon "Twin Blades" attack 14 strikes 2 from "Iron Sword"
    enemy "Crab" hp 100 defense 17
    enemy "Golem" hp 200 defense 30 levels 2..6
    """

  expected = """
    WEAPON UPGRADES
      Iron Sword to Twin Blades, 50 cases: 46 better, 2 same, 2 worse.
        Fewer turns in 28, more in 1.
        Worse against Golem (2).
        In the worst, against Golem at strength 5, a turn's damage goes from 22 to 20:
          Iron Sword, 1 strike: attack 25, defense 30, level 2
            damage  max(25 * 2 + 2 - 30, 1) = 22
          Twin Blades, 2 strikes: attack 19, defense 30, level 2
            damage  max(19 * 2 + 2 - 30, 1) = 10

    FAILED: 1 worse weapon upgrade.
    """

  last_chart = """
      Golem: 200 hp, defense 30, levels 2..6
        attack      level 2             level 4            level 6
            19  20  ██████████████  17  █████████████  15  █████████████
            20  17  █████████████   15  █████████████  13  ████████████
            21  15  █████████████   13  ████████████   12  ████████████
            22  13  ████████████    12  ████████████   10  ███████████
            23  12  ████████████    10  ███████████    10  ███████████
            24  10  ███████████     10  ███████████     9  ███████████
            25  10  ███████████      9  ███████████     8  ██████████
            26   9  ███████████      8  ██████████      8  ██████████
    """

  printout = printout_of(file)
  expect printout.exit_code == 1 and printout.ending("WEAPON UPGRADES") == expected
  expect printout.charts.last() == last_chart
}

test "an enemy may have one or two levels, and elements after them" {
  file = """
    numbers int16
    levels = attack + level
    damage = max(levels - defense, 1) * element / 100
    range attack 10..13
    range defense 0..9
    range level 1..9
    range strength 1..2
    element neutral 100
    element levels 50
    weapon "Club" attack 9
    weapon "Torch" attack 11 kind fire from "Club"
    enemy "Drake" hp 60 defense 4 levels 7..7 element neutral against fire levels
    enemy "Ghost" hp 60 defense 4 levels 2..3 element levels
    """

  expected = """
    WEAPON UPGRADES
      Club to Torch, 6 cases: 4 better, 2 resisted.
        Fewer turns in 4, more in 2.
        Resisted by Drake (2).

    PASSED: no overflows, divisions by zero or backward results.
    """

  last_chart = """
      Ghost: 60 hp, defense 4, levels 2..3, element levels
        attack      level 2             level 3
            10  15  ██████████████  15  ██████████████
            11  15  ██████████████  12  █████████████
            12  12  █████████████   12  █████████████
            13  12  █████████████   10  ████████████
    """

  printout = printout_of(file)
  expect printout.exit_code == 0 and printout.ending("WEAPON UPGRADES") == expected
  expect printout.charts.last() == last_chart
}

test "bad levels are refused at the enemy's line" {
  enemies = """
    enemy "Slime" hp 100 defense 2 levels 1..5
    enemy "Golem" hp 200 defense 30 levels {each("20..16", "16..40000", "16")}
    """

  expect refusal(audit_of(early_game + enemies)).starts_with("line 7: ")
}
