// The findings in the ranges, the charts and the verdict.
import server/scenarios { CommandResult }
import ../main { audit_of, passed, printout_of }
import ../samples { any_file_with_enemies, sword }

with scenarios

test "an audit that finds problems shows them, and exits with 1" {
  file = """
    numbers uint8
    power = if attack < 5 then attack * 10 else attack * 7
    damage = max(power, 20) * 4
    range attack 1..10
    range defense 0..0
    range level 1..1
    """

  result = audit_of(file)
  expect result.exit_code == 1
  expect result.stdout == """
    Tried 10 combinations in uint8: attack 1..10, defense 0..0, level 1..1.
    Damage runs from 24 to 252.

    OVERFLOWS
      Step `damage` (line 3) is the first to overflow in 1 combination.
        First at attack 10, defense 0, level 1:
          power   if 10 < 5 then 10 * 10 else 10 * 7 = 70
          damage  max(70, 20) * 4 = 24
                  ^ overflow: 70 * 4 is 280, which wraps to 24

    BACKWARD RESULTS
      One more attack gives less damage in 2 cases.
        2 combinations give less damage than some lower attack does.
        1 case with no overflow, on reaching attack 5.
        In the worst, damage goes from 160 to 140:
          attack 4, defense 0, level 1
            power   if 4 < 5 then 4 * 10 else 4 * 7 = 40
            damage  max(40, 20) * 4 = 160
          attack 5, defense 0, level 1
            power   if 5 < 5 then 5 * 10 else 5 * 7 = 35
            damage  max(35, 20) * 4 = 140
        1 case with an overflow, on reaching attack 10.
        In the worst, damage goes from 252 to 24:
          attack 9, defense 0, level 1
            power   if 9 < 5 then 9 * 10 else 9 * 7 = 63
            damage  max(63, 20) * 4 = 252
          attack 10, defense 0, level 1
            power   if 10 < 5 then 10 * 10 else 10 * 7 = 70
            damage  max(70, 20) * 4 = 24
                    ^ overflow: 70 * 4 is 280, which wraps to 24

    USELESS UPGRADES
      One more attack does nothing in 1 of 9 cases.
        Whatever the other stats are, nothing changes along attack 1..2.
        1 stretch at the bottom of the range. The longest stays at 80 damage:
          attack 1..2, defense 0, level 1

    FAILED: 1 overflow, 2 backward results.

    """
}

test "an audit that finds only useless upgrades passes" {
  printout = printout_of(sword.replace("int16", "int32"))
  expect printout.section("BACKWARD RESULTS").contains("More attack never gives less damage.")
  expect printout.section("USELESS UPGRADES").contains("One more attack does nothing in")
  expect printout.exit_code == 0 and printout.verdict == passed
}

test "an audit charts each enemy" {
  printout = printout_of(sword + "\nenemy \"竜王\" hp 90 defense 2 element plain")
  expect printout.charts[0].starts_with("  竜王: 90 hp, defense 2, element plain\n")
}

test "whatever a chart marks is explained, and fails the audit" (_run: u32) {
  text = any_file_with_enemies()
  trace(text)
  printout = printout_of(text)
  for (mark, finding) in [
    ("*", "is the first to overflow"),
    ("/0", "divides by zero"),
    ("!", "One more attack gives less damage"),
  ] {
    if printout.charts.any(each => each.contains(mark)) {
      expect printout.findings.any(section => section.contains(finding))
      expect printout.exit_code == 1 and printout.verdict.starts_with("FAILED")
    }
  }
}

test "a report has the largest damage and hit points in full" {
  file = """
    numbers uint32
    damage = attack + 4294967293
    range attack 1..4
    range defense 0..0
    range level 1..1
    enemy "Titan" hp 4294967295 defense 0
    """

  stdout = """
    Tried 4 combinations in uint32: attack 1..4, defense 0..0, level 1..1.
    Damage runs from 0 to 4294967295.

    OVERFLOWS
      Step `damage` (line 2) is the first to overflow in 2 combinations.
        First at attack 3, defense 0, level 1:
          damage  3 + 4294967293 = 0
                  ^ overflow: 3 + 4294967293 is 4294967296, which wraps to 0

    BACKWARD RESULTS
      One more attack gives less damage in 1 case.
        2 combinations give less damage than some lower attack does.
        1 case with an overflow, on reaching attack 3.
        In the worst, damage goes from 4294967295 to 0:
          attack 2, defense 0, level 1
            damage  2 + 4294967293 = 4294967295
          attack 3, defense 0, level 1
            damage  3 + 4294967293 = 0
                    ^ overflow: 3 + 4294967293 is 4294967296, which wraps to 0

    USELESS UPGRADES
      One more attack never leaves the damage the same.

    HITS TO DEFEAT
      Bars are on a log scale. ! is more hits than in the row above, and * is an overflow.

      Titan: 4,294,967,295 hp, defense 0
        attack                 level 1
             1              2  █
             2              1  █
             3          never  !*
             4  4,294,967,295  ██████████████*

    FAILED: 2 overflows, 1 backward result.

    """

  expect audit_of(file) == CommandResult { exit_code: 1, stdout }
}
