// Elements that heal, whose backward results are left out of the verdict.
import server/scenarios { CommandResult }
import ../main { audit_of, printout_of }

with scenarios

test "a healing element doesn't hide a real fall" {
  file = """
    numbers int32
    edge = if attack < 50 then attack else attack - 2
    damage = max(edge * 2 + level - defense, 1) * element / 100
    range attack 1..99
    range defense 0..50
    range level 1..20
    element neutral 100
    element absorb -100
    """

  expected = """
    BACKWARD RESULTS
      One more attack gives less damage in 92,385 cases.
        93,405 combinations give less damage than some lower attack does.
        1,020 cases with no overflow, on reaching attack 50.
        In the worst, damage goes from 99 to 97:
          attack 49, defense 0, level 1, element neutral
            edge    if 49 < 50 then 49 else 49 - 2 = 49
            damage  max(49 * 2 + 1 - 0, 1) * 100 / 100 = 99
          attack 50, defense 0, level 1, element neutral
            edge    if 50 < 50 then 50 else 50 - 2 = 48
            damage  max(48 * 2 + 1 - 0, 1) * 100 / 100 = 97
        91,365 cases of healing, left out of the verdict.
      One more defense gives more damage in 91,035 cases.
        99,000 combinations give more damage than some lower defense does.
        91,035 cases of healing, left out of the verdict.
      One more level gives less damage in 88,191 cases.
        88,191 combinations give less damage than some lower level does.
        88,191 cases of healing, left out of the verdict.
    """

  printout = printout_of(file)
  expect printout.section("BACKWARD RESULTS") == expected
  expect printout.exit_code == 1 and printout.verdict == "FAILED: 1,020 backward results."
}

test "a stronger hero or sword may heal more, in the ranges or outside them" {
  file = """
    numbers int32
    damage = max(attack * 2 + level - defense, 1) * element / 100
    range attack 25..28
    range defense 9..10
    range level 1..2
    range strength 5..6
    element neutral 100
    element absorb -100
    weapon "Flame" attack 20 kind fire
    weapon "Inferno" attack 22 kind fire from "Flame"
    enemy "Orc" hp 90 defense 10 element neutral
    enemy "Bomb" hp 90 defense 20 element neutral against fire absorb
    """

  expected = """
    BACKWARD RESULTS
      One more attack gives less damage in 12 cases.
        12 combinations give less damage than some lower attack does.
        12 cases of healing, left out of the verdict.
      One more defense gives more damage in 8 cases.
        8 combinations give more damage than some lower defense does.
        8 cases of healing, left out of the verdict.
      One more level gives less damage in 8 cases.
        8 combinations give less damage than some lower level does.
        8 cases of healing, left out of the verdict.

    USELESS UPGRADES
      One more attack never leaves the damage the same.
      One more defense never leaves the damage the same.
      One more level never leaves the damage the same.

    ENEMIES OUTSIDE THE DEFENSE RANGE
      Bomb, at defense 20: nothing goes wrong.

    WEAPON UPGRADES
      Flame to Inferno, 8 cases: 4 better, 4 resisted.
        Fewer turns in 4, more in 0.
        Resisted by Bomb (4).

    PASSED: no overflows, divisions by zero or backward results.
    """

  printout = printout_of(file)
  expect printout.exit_code == 0 and printout.ending("BACKWARD RESULTS") == expected
}

test "a fall from above 0, or with an overflow, isn't healing" {
  file = """
    numbers int8
    damage = attack * element + 45
    range attack 1..5
    range defense 0..0
    range level 1..1
    element absorb -30
    """

  expected = """
    BACKWARD RESULTS
      One more attack gives less damage in 4 cases.
        4 combinations give less damage than some lower attack does.
        1 case with no overflow, on reaching attack 2.
        In the worst, damage goes from 15 to -15:
          attack 1, defense 0, level 1, element absorb
            damage  1 * (-30) + 45 = 15
          attack 2, defense 0, level 1, element absorb
            damage  2 * (-30) + 45 = -15
        1 case with an overflow, on reaching attack 5.
        In the worst, damage goes from -75 to -105:
          attack 4, defense 0, level 1, element absorb
            damage  4 * (-30) + 45 = -75
          attack 5, defense 0, level 1, element absorb
            damage  5 * (-30) + 45 = -105
                    ^ overflow: 5 * (-30) is -150, which wraps to 106
                    ^ overflow: 106 + 45 is 151, which wraps to -105
        2 cases of healing, left out of the verdict.
    """

  printout = printout_of(file)
  expect printout.section("BACKWARD RESULTS") == expected
  expect printout.exit_code == 1 and printout.verdict == "FAILED: 1 overflow, 2 backward results."
}

test "negative damage isn't healing unless the element's number is below 0" {
  file = """
    numbers int32
    edge = if attack < 3 then attack else attack - 2
    damage = edge - defense + element
    range attack 1..4
    range defense 10..10
    range level 1..1
    element plain 0
    """

  plain = printout_of(file)
  expect plain.section("BACKWARD RESULTS")
    .contains("\n    1 case with no overflow, on reaching attack 3.\n")
  expect plain.exit_code == 1 and plain.verdict == "FAILED: 1 backward result."
  expect not plain.findings.any(section => section.contains("healing"))

  absorbed = printout_of(file.replace("plain 0", "absorb -1"))
  expect absorbed.section("BACKWARD RESULTS")
    .ends_with("does.\n    1 case of healing, left out of the verdict.")
  expect absorbed.exit_code == 0
}

test "a fall across a division by zero is healing if both sides heal" {
  file = """
    numbers int16
    share = 12 / (attack - 3) + 12
    floored = max(share, 0)
    damage = if element < 0 then floored * element else 24 - floored
    range attack 1..5
    range defense 0..0
    range level 1..1
    element plain 1
    element absorb -1
    """

  stdout = """
    Tried 10 combinations in int16: attack 1..5, defense 0..0, level 1..1, 2 elements.
    Damage runs from -24 to 24.

    OVERFLOWS
      None.

    DIVISIONS BY ZERO
      Step `share` (line 2) divides by zero in 2 combinations.
        First at attack 3, defense 0, level 1, element plain:
          share  12 / (3 - 3) + 12 = division by zero

    BACKWARD RESULTS
      One more attack gives less damage in 2 cases.
        4 combinations give less damage than some lower attack does.
        1 case with no overflow, on reaching attack 4.
        In the worst, damage goes from 24 to 0:
          attack 2, defense 0, level 1, element plain
            share    12 / (2 - 3) + 12 = 0
            floored  max(0, 0) = 0
            damage   if 1 < 0 then 0 * 1 else 24 - 0 = 24
          attack 4, defense 0, level 1, element plain
            share    12 / (4 - 3) + 12 = 24
            floored  max(24, 0) = 24
            damage   if 1 < 0 then 24 * 1 else 24 - 24 = 0
        1 case of healing, left out of the verdict.

    USELESS UPGRADES
      One more attack never leaves the damage the same.

    FAILED: 2 divisions by zero, 1 backward result.

    """

  expect audit_of(file) == CommandResult { exit_code: 1, stdout }
}

test "an enemy's own audit leaves out a stat whose cases are all of healing" {
  file = """
    numbers int32
    edge = if attack + defense == 53 then attack - 2 else attack
    damage = (edge + level) * element / 100
    range attack 1..4
    range defense 0..0
    range level 1..2
    range strength 1..1
    element neutral 100
    element absorb -100
    weapon "Torch" attack 1 kind fire
    enemy "Bomb" hp 12 defense 50 element neutral against fire absorb
    """

  stdout = """
    Tried 16 combinations in int32: attack 1..4, defense 0..0, level 1..2, 2 elements.
    Damage runs from -6 to 6.

    OVERFLOWS
      None.

    BACKWARD RESULTS
      One more attack gives less damage in 6 cases.
        6 combinations give less damage than some lower attack does.
        6 cases of healing, left out of the verdict.
      One more level gives less damage in 4 cases.
        4 combinations give less damage than some lower level does.
        4 cases of healing, left out of the verdict.

    USELESS UPGRADES
      One more attack never leaves the damage the same.
      One more level never leaves the damage the same.

    ENEMIES OUTSIDE THE DEFENSE RANGE
      Bomb, at defense 50: 2 backward results.
        One more attack gives less damage in 6 cases.
          6 combinations give less damage than some lower attack does.
          2 cases with no overflow, on reaching attack 3.
          In the worst, damage goes from 3 to 2:
            attack 2, defense 50, level 1, element neutral
              edge    if 2 + 50 == 53 then 2 - 2 else 2 = 2
              damage  (2 + 1) * 100 / 100 = 3
            attack 3, defense 50, level 1, element neutral
              edge    if 3 + 50 == 53 then 3 - 2 else 3 = 1
              damage  (1 + 1) * 100 / 100 = 2
          4 cases of healing, left out of the verdict.

    HITS TO DEFEAT
      Bars are on a log scale. ! is more hits than in the row above, and * is an overflow.

      Bomb: 12 hp, defense 50, element neutral
        attack     level 1             level 2
             1  6  ██████████████   4  ███████████
             2  4  ███████████      3  █████████
             3  6  ██████████████!  4  ███████████!
             4  3  █████████        2  ██████

    FAILED: problems with 1 enemy outside the defense range.

    """

  expect audit_of(file) == CommandResult { exit_code: 1, stdout }
}
