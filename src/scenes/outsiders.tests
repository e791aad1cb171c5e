// Enemies outside the ranges, which have audits of their own.
import server/scenarios { CommandResult }
import ../formula
import ../main { Printout, audit_of, printout_of }
import ../samples { any_file_with_enemies, combinations, sword }

with scenarios

const metal_slime = """
  numbers uint16
  damage = attack * 2 + 100 - defense
  range attack 70..80
  range defense 0..99
  range level 1..1
  enemy "Metal Slime" hp 400 defense 255
  """

test "an overflow against an enemy outside the defense range fails the audit" {
  printout = printout_of(metal_slime)
  expect printout.exit_code == 1
  expect printout.section("ENEMIES OUTSIDE THE DEFENSE RANGE")
    .contains("Step `damage` (line 2) is the first to overflow")
}

test "an enemy outside the defense range is audited with its own element alone" {
  ranges = sword.replace("1..30", "1..20")
  sound = "\nenemy \"Golem\" hp 90 defense 5 element weak"
    + "\nenemy \"Ghost\" hp 90 defense -19 element plain"
    + "\nenemy \"Bat\" hp 90 defense 4 element weak"
  expect printout_of(ranges + sound).exit_code == 0

  printout = printout_of(ranges + sound + "\nenemy \"Wisp\" hp 90 defense -19 element weak")
  expect printout.section("ENEMIES OUTSIDE THE DEFENSE RANGE").starts_with("""
    ENEMIES OUTSIDE THE DEFENSE RANGE
      Golem, at defense 5: nothing goes wrong.
      Ghost, at defense -19: nothing goes wrong.
      Wisp, at defense -19: 1 overflow, 2 backward results.
        Step `damage` (line 3) is the first to overflow in 1 combination.
          First at attack 20, defense -19, level 10, element weak:
            base    20 * 10 - (-19) = 219
    """)
  expect printout.verdict == "FAILED: problems with 1 enemy outside the defense range."
}

test "an enemy outside the defense range is audited at just its levels" {
  file = """
    numbers uint16
    damage = attack * 2 + level - defense
    range attack 10..12
    range defense 0..20
    range level 1..50
    enemy "Knight" hp 90 defense 40 levels 17..25
    enemy "Metal King" hp 90 defense 60 levels 45..60
    """

  expected = """
    ENEMIES OUTSIDE THE DEFENSE RANGE
      Knight, at defense 40, levels 17..25: 4 overflows, 5 backward results.
        Step `damage` (line 2) is the first to overflow in 4 combinations.
          First at attack 10, defense 40, level 17:
            damage  10 * 2 + 17 - 40 = 65533
                    ^ overflow: 37 - 40 is -3, which wraps to 65533
        One more attack gives less damage in 3 cases.
          5 combinations give less damage than some lower attack does.
          3 cases with an overflow, on reaching attack 11..12.
          In the worst, damage goes from 65534 to 0:
            attack 10, defense 40, level 18
              damage  10 * 2 + 18 - 40 = 65534
                      ^ overflow: 38 - 40 is -2, which wraps to 65534
            attack 11, defense 40, level 18
              damage  11 * 2 + 18 - 40 = 0
        One more level gives less damage in 2 cases.
          14 combinations give less damage than some lower level does.
          2 cases with an overflow, on reaching level 18, 20.
          In the worst, damage goes from 65535 to 0:
            attack 11, defense 40, level 17
              damage  11 * 2 + 17 - 40 = 65535
                      ^ overflow: 39 - 40 is -1, which wraps to 65535
            attack 11, defense 40, level 18
              damage  11 * 2 + 18 - 40 = 0
      Metal King, at defense 60, levels 45..60: nothing goes wrong.

    FAILED: problems with 1 enemy outside the defense range.
    """

  last_chart = """
      Metal King: 90 hp, defense 60, levels 45..60
        attack      level 45           level 52       level 60
            10  18  ██████████████  8  ██████████  5  ████████
            11  13  █████████████   7  ██████████  5  ████████
            12  10  ███████████     6  █████████   4  ███████
    """

  printout = printout_of(file)
  expect printout.exit_code == 1
  expect printout.ending("ENEMIES OUTSIDE THE DEFENSE RANGE") == expected
  expect printout.charts.last() == last_chart
}

// With defense 0, this first overflows at level 26.
const post_game = """
  numbers uint8
  damage = attack * level - defense
  range attack 10..10
  range defense 0..9
  range level 1..20

  """

test "an overflow at a level outside the range is explained, and fails the audit" {
  file = post_game + """
    enemy "Omega" hp 900 defense 0 levels 26..26
    enemy "Dragon" hp 900 defense 0 levels 20..25
    enemy "Dummy" hp 9 defense 1 levels 0..0
    enemy "Statue" hp 9 defense 10 levels 0..0
    """

  expected = """
    ENEMIES OUTSIDE THE DEFENSE RANGE
      Statue, at defense 10, levels 0..0: 1 overflow.
        Step `damage` (line 2) is the first to overflow in 1 combination.
          First at attack 10, defense 10, level 0:
            damage  10 * 0 - 10 = 246
                    ^ overflow: 0 - 10 is -10, which wraps to 246

    ENEMIES OUTSIDE THE LEVEL RANGE
      Omega, at defense 0, levels 26..26: 1 overflow.
        Step `damage` (line 2) is the first to overflow in 1 combination.
          First at attack 10, defense 0, level 26:
            damage  10 * 26 - 0 = 4
                    ^ overflow: 10 * 26 is 260, which wraps to 4
      Dummy, at defense 1, levels 0..0: 1 overflow.
        Step `damage` (line 2) is the first to overflow in 1 combination.
          First at attack 10, defense 1, level 0:
            damage  10 * 0 - 1 = 255
                    ^ overflow: 0 - 1 is -1, which wraps to 255

    FAILED: problems with 1 enemy outside the defense range, problems with 2 enemies outside the level range.
    """

  printout = printout_of(file)
  expect printout.exit_code == 1
  expect printout.ending("ENEMIES OUTSIDE THE DEFENSE RANGE") == expected
}

test "a sound enemy's levels add nothing to a report but its chart" {
  levels = each("1..20", "5..6", "20..25", "21..25")
  printout = printout_of(post_game + "enemy \"Dragon\" hp 900 defense 0 levels {levels}")
  expect printout.charts[0].starts_with("  Dragon: 900 hp, defense 0, levels {levels}\n")
  expect printout.exit_code == 0 and Printout { ..printout, charts: [] } == printout_of(post_game)
}

test "the attacks that beat a boss outside the ranges aren't simply called useless" {
  file = """
    numbers int32
    damage = min(max(attack * 4 - defense, 1), 99)
    range attack 1..99
    range defense 0..50
    range level 1..20
    enemy "Boss" hp 900 defense 255
    """

  printout = printout_of(file)
  expect printout.exit_code == 0
  for stretch in ["attack 38..99", "level 1..20"] {
    expect printout.section("USELESS UPGRADES")
      .contains("along {stretch}, except perhaps against 1 enemy outside the ranges.\n")
  }
}

test "an enemy is one exception, even if it isn't shown or leaves both ranges" {
  file = """
    numbers int32
    damage = max(attack + level - defense, 1)
    range attack 1..3
    range defense 10..10
    range level 1..1
    enemy "Slime" hp 5 defense 10
    enemy "Shade" hp 50 defense 10 levels 20..20
    enemy "Omega" hp 50 defense 12 levels 20..20
    """

  expect printout_of(file)
    .section("USELESS UPGRADES")
    .contains("along attack 1..3, except perhaps against 2 enemies outside the ranges.\n")
}

test "a useless stretch makes an exception of each enemy that it wasn't tried on" (_run: u32) {
  text = any_file_with_enemies()
  trace(text)
  made_up = formula.parse(text)
  tried = Set.of(combinations(made_up).map(at => (Int(at.defense), Int(at.level))))
  untried = made_up.enemies.count(enemy => {
    levels = enemy.levels else made_up.level
    not (tried.has((enemy.defense, levels.low)) and tried.has((enemy.defense, levels.high)))
  })

  exception: Text? = match untried {
    0 => none
    1 => "1 enemy outside the ranges."
    else => "{untried} enemies outside the ranges."
  }

  for line in printout_of(text).findings.join("\n").lines() {
    if line.contains("Whatever") {
      expect line.cut_text(", except perhaps against ").1 == exception
    }
  }
}

test "an enemy that leaves the level range is audited at all of its levels" {
  file = """
    numbers uint8
    damage = attack * level - defense
    range attack 9..10
    range defense 0..9
    range level 1..20
    enemy "Dragon" hp 900 defense 0 levels 20..25
    enemy "Omega" hp 900 defense 0 levels 25..26
    """

  stdout = """
    Tried 400 combinations in uint8: attack 9..10, defense 0..9, level 1..20.
    Damage runs from 0 to 200.

    OVERFLOWS
      None.

    BACKWARD RESULTS
      More attack never gives less damage.
      More defense never gives more damage.
      More level never gives less damage.

    USELESS UPGRADES
      One more attack never leaves the damage the same.
      One more defense never leaves the damage the same.
      One more level never leaves the damage the same.

    ENEMIES OUTSIDE THE LEVEL RANGE
      Omega, at defense 0, levels 25..26: 1 overflow, 2 backward results.
        Step `damage` (line 2) is the first to overflow in 1 combination.
          First at attack 10, defense 0, level 26:
            damage  10 * 26 - 0 = 4
                    ^ overflow: 10 * 26 is 260, which wraps to 4
        One more attack gives less damage in 1 case.
          1 combination gives less damage than some lower attack does.
          1 case with an overflow, on reaching attack 10.
          In the worst, damage goes from 234 to 4:
            attack 9, defense 0, level 26
              damage  9 * 26 - 0 = 234
            attack 10, defense 0, level 26
              damage  10 * 26 - 0 = 4
                      ^ overflow: 10 * 26 is 260, which wraps to 4
        One more level gives less damage in 1 case.
          1 combination gives less damage than some lower level does.
          1 case with an overflow, on reaching level 26.
          In the worst, damage goes from 250 to 4:
            attack 10, defense 0, level 25
              damage  10 * 25 - 0 = 250
            attack 10, defense 0, level 26
              damage  10 * 26 - 0 = 4
                      ^ overflow: 10 * 26 is 260, which wraps to 4

    HITS TO DEFEAT
      Bars are on a log scale. ! is more hits than in the row above, and * is an overflow.

      Dragon: 900 hp, defense 0, levels 20..25
        attack     level 20           level 22           level 25
             9  5  ██████████████  5  ██████████████  4  ████████████
            10  5  ██████████████  5  ██████████████  4  ████████████

      Omega: 900 hp, defense 0, levels 25..26
        attack     level 25       level 26
             9  4  ████        4  ████
            10  4  ████      225  ██████████████!*

    FAILED: problems with 1 enemy outside the level range.

    """

  expect audit_of(file) == CommandResult { exit_code: 1, stdout }
}
