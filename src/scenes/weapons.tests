// Weapon upgrades, and mistakes in weapons.
import server/scenarios { CommandResult }
import ../main { Printout, audit_of, passed, printout_of, refusal, work_of }
import ../samples { sword }

with scenarios

test "twin blades that do less to an armored enemy fail the audit" {
  file = """
    numbers int32
    damage = max(attack * 2 + level - defense, 1)
    range attack 1..40
    range defense 0..50
    range level 1..2
    range strength 5..7
    weapon "Bronze Sword" attack 12
    weapon "Iron Sword" attack 20 from "Bronze Sword"
    weapon "Twin Blades" attack 14 strikes 2 from "Iron Sword"
    enemy "Slime" hp 100 defense 4
    enemy "Golem" hp 100 defense 30
    """

  expected = """
    WEAPON UPGRADES
      Bronze Sword to Iron Sword, 12 cases: 12 better.
        Fewer turns in 12, more in 0.
      Iron Sword to Twin Blades, 12 cases: 8 better, 1 same, 3 worse.
        Fewer turns in 3, more in 1.
        Worse against Golem (3).
        In the worst, against Golem at strength 5, a turn's damage goes from 21 to 18:
          Iron Sword, 1 strike: attack 25, defense 30, level 1
            damage  max(25 * 2 + 1 - 30, 1) = 21
          Twin Blades, 2 strikes: attack 19, defense 30, level 1
            damage  max(19 * 2 + 1 - 30, 1) = 9

    FAILED: 1 worse weapon upgrade.
    """

  printout = printout_of(file)
  expect printout.exit_code == 1 and printout.ending("WEAPON UPGRADES") == expected
}

test "an upgrade that's only resisted passes" {
  file = """
    numbers int16
    weapon = attack - defense
    strength = weapon * element / 100
    damage = min(strength, 30)
    range attack 20..24
    range defense 0..4
    range level 1..1
    element immune 0
    element neutral 100
    element weak 200
    enemy "Drake" hp 60 defense 2 element neutral against 炎 immune against ice weak
    enemy "Yeti" hp 60 defense 4 element weak
    range strength 10..11
    weapon "鉄の剣" attack 10
    weapon "炎の剣　２" attack 13 kind 炎 from "鉄の剣"
    weapon "Ice Brand" attack 10 kind ice from "鉄の剣"
    """

  expected = """
    WEAPON UPGRADES
      鉄の剣 to 炎の剣　２, 4 cases: 2 same, 2 resisted.
        Fewer turns in 0, more in 2.
        Resisted by Drake (2).
      鉄の剣 to Ice Brand, 4 cases: 2 better, 2 same.
        Fewer turns in 2, more in 0.

    PASSED: no overflows, divisions by zero or backward results.
    """

  printout = printout_of(file)
  expect printout.exit_code == 0 and printout.ending("WEAPON UPGRADES") == expected
}

test "a division by zero is an unknown case, and only five enemies are listed" {
  file = """
    numbers int32
    damage = (attack - defense) * element / 100 / level
    range attack 8..12
    range defense 0..3
    range level 0..1
    range strength 10..11
    element resist 50
    element neutral 100
    weapon "Club" attack 1
    weapon "Cursed Club" attack -2 kind dark from "Club"
    weapon "Dark Club" attack 1 kind dark from "Club"
    enemy "A" hp 20 defense 3 element neutral
    enemy "B" hp 20 defense 2 element neutral against dark resist
    enemy "C" hp 20 defense 1 element neutral against dark resist
    enemy "D" hp 20 defense 0 element neutral
    enemy "E" hp 20 defense 0 element resist
    enemy "F" hp 20 defense 0 element resist against dark neutral
    enemy "G" hp 20 defense 1 element neutral
    """

  expected = """
    WEAPON UPGRADES
      Club to Cursed Club, 28 cases: 2 better, 12 worse, 14 unknown.
        Fewer turns in 2, more in 12.
        Worse against A (2), B (2), C (2), D (2), E (2), and 1 more.
        In the worst, against B at strength 11, a turn's damage goes from 10 to 3:
          Club, 1 strike: attack 12, defense 2, level 1, element neutral
            damage  (12 - 2) * 100 / 100 / 1 = 10
          Cursed Club, 1 strike: attack 9, defense 2, level 1, element resist
            damage  (9 - 2) * 50 / 100 / 1 = 3
      Club to Dark Club, 28 cases: 2 better, 8 same, 4 resisted, 14 unknown.
        Fewer turns in 2, more in 4.
        Resisted by B (2), C (2).

    FAILED: 40 divisions by zero, 1 worse weapon upgrade.
    """

  printout = printout_of(file)
  expect printout.exit_code == 1 and printout.ending("WEAPON UPGRADES") == expected
}

test "an overflow that only a weapon's kind meets is reported under its step" {
  file = """
    numbers uint8
    base = attack - defense
    damage = base * element
    range attack 88..90
    range defense 10..11
    range level 1..1
    range strength 8..9
    element neutral 2
    element bane 3
    weapon "Lance" attack 80 strikes 3
    weapon "Dragon Lance" attack 81 strikes 3 kind dragon from "Lance"
    enemy "Wyrm" hp 1500 defense 4 element neutral against dragon bane
    """

  expected = """
    ENEMIES OUTSIDE THE DEFENSE RANGE
      Wyrm, at defense 4: 1 overflow, 1 backward result.
        Step `damage` (line 3) is the first to overflow in 1 combination.
          First at attack 90, defense 4, level 1, element bane:
            base    90 - 4 = 86
            damage  86 * 3 = 2
                    ^ overflow: 86 * 3 is 258, which wraps to 2
        One more attack gives less damage in 1 case.
          1 combination gives less damage than some lower attack does.
          1 case with an overflow, on reaching attack 90.
          In the worst, damage goes from 255 to 2:
            attack 89, defense 4, level 1, element bane
              base    89 - 4 = 85
              damage  85 * 3 = 255
            attack 90, defense 4, level 1, element bane
              base    90 - 4 = 86
              damage  86 * 3 = 2
                      ^ overflow: 86 * 3 is 258, which wraps to 2

    WEAPON UPGRADES
      Lance to Dragon Lance, 2 cases: 1 better, 1 worse.
        Fewer turns in 1, more in 1.
        Worse against Wyrm (1).
        In the worst, against Wyrm at strength 9, a turn's damage goes from 510 to 6:
          Lance, 3 strikes: attack 89, defense 4, level 1, element neutral
            base    89 - 4 = 85
            damage  85 * 2 = 170
          Dragon Lance, 3 strikes: attack 90, defense 4, level 1, element bane
            base    90 - 4 = 86
            damage  86 * 3 = 2
                    ^ overflow: 86 * 3 is 258, which wraps to 2

    FAILED: problems with 1 enemy outside the defense range, 1 worse weapon upgrade.
    """

  printout = printout_of(file)
  expect printout.exit_code == 1
  expect printout.ending("ENEMIES OUTSIDE THE DEFENSE RANGE") == expected
}

test "weapons change nothing but their own section and the verdict" {
  unarmed = sword.replace("int16", "int32") + "\nenemy \"Bat\" hp 90 defense 2 element plain"
  armed = unarmed + " against ice weak\nrange strength 2..9\nweapon \"Icicle\" attack 1 kind ice\n"
  downgrades = """
    weapon "Shard" attack 0 kind ice from "Icicle"
    weapon "Puddle" attack -1 from "Icicle"
    """

  expect audit_of(armed) == audit_of(unarmed)

  printout = printout_of(armed + downgrades)
  expect printout.exit_code == 1 and printout.verdict == "FAILED: 2 worse weapon upgrades."
  expect Printout { ..printout.without("WEAPON UPGRADES"), exit_code: 0, verdict: passed }
    == printout_of(unarmed)
}

test "a mistake about weapons is refused at the line that's at fault" {
  start = """
    numbers int32
    damage = attack * element / 100
    range attack 1..99
    range defense 0..9
    range level 1..9
    element neutral 100
    element weak 150
    """

  (strength, slime) = ("range strength 1..50", `enemy "Slime" hp 30 defense 1 element neutral`)
  (iron, steel) = (`weapon "Iron" attack 9`, `weapon "Steel" attack 12 from "Iron"`)
  flame = `weapon "Flame" attack 12 kind fire from "Iron"`
  (line, rest) = each(
    (10, "{strength}\n{iron.replace("9", "49")}\n{steel.replace("12", "50")}\n{slime}"),
    (9, "{strength}\n{slime} against frie weak\n{iron}\n{flame}"),
    (9, "{strength}\n{steel}\n{iron}\n{slime}"),
    (8, "{iron}\n{steel}\n{slime}"),
  )

  expect refusal(audit_of("{start}\n{rest}\n")).starts_with("line {line}: ")
}

test "a typo in a weapon's kind is refused, and doesn't pass a worse sword" {
  file = """
    numbers int32
    damage = max(attack * 2 + level - defense, 1) * element / 100
    range attack 1..99
    range defense 0..50
    range level 1..20
    range strength 5..10
    element neutral 100
    element weak 200
    weapon "Flame" attack 30 kind frie
    weapon "Inferno" attack 20 kind fire from "Flame"
    enemy "Yeti" hp 900 defense 10 element neutral against fire weak
    """

  reason = "line 9: no enemy names the kind `frie` after `against`, so correct it or leave it out"
  expect refusal(audit_of(file)) == reason
  expect refusal(work_of(file, "--attack 1 --defense 1 --level 1 --element weak")) == reason

  corrected = printout_of(file.replace("frie", "fire"))
  expect corrected.section("WEAPON UPGRADES").contains("120 cases: 120 worse.")
}

test "losing a weakness is resisted, and a turn needn't fit the game's type" {
  file = """
    numbers uint8
    unused = attack / 2
    damage = attack * element
    range attack 86..88
    range defense 1..1
    range level 1..1
    range strength 5..6
    element neutral 1
    element weak 2
    weapon "Flame" attack 81 kind fire
    weapon "Steel" attack 82 from "Flame"
    weapon "Triple" attack 81 strikes 3 from "Steel"
    enemy "Yeti" hp 250 defense 1 element neutral against fire weak
    """

  stdout = """
    Tried 6 combinations in uint8: attack 86..88, defense 1..1, level 1..1, 2 elements.
    Damage runs from 86 to 176.

    OVERFLOWS
      None.

    BACKWARD RESULTS
      More attack never gives less damage.

    USELESS UPGRADES
      One more attack never leaves the damage the same.

    WEAPON UPGRADES
      Flame to Steel, 2 cases: 2 resisted.
        Fewer turns in 0, more in 2.
        Resisted by Yeti (2).
      Steel to Triple, 2 cases: 2 better.
        Fewer turns in 2, more in 0.

    HITS TO DEFEAT
      Bars are on a log scale. ! is more hits than in the row above, and * is an overflow.

      Yeti: 250 hp, defense 1, element neutral
        attack     level 1
            86  3  ██████████████
            87  3  ██████████████
            88  3  ██████████████

    PASSED: no overflows, divisions by zero or backward results.

    """

  expect audit_of(file) == CommandResult { stdout }
}
