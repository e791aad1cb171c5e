// These tests run the real main on a simulated machine.
import server/scenarios { CommandResult, run_command, write_file }
import ./samples { any_enemies, any_file, combinations, sword }

with scenarios

// Runs a command on a new machine, which has this file as f.txt.
pub fn run_with(file: [u8], command: Str) -> CommandResult {
  var result = CommandResult {}
  scenarios.run(main, autostart: false, () => {
    write_file("f.txt", file)
    result = run_command(command)
  })

  result
}

pub fn audit_of(file: [u8]) -> CommandResult { run_with(file, "audit f.txt") }

pub fn work_of(file: [u8], options: Str) -> CommandResult { run_with(file, "work f.txt {options}") }

// Expects the command to have been refused, with nothing else printed, and returns the reason.
pub fn refusal(result: CommandResult) -> Text {
  reason = result.stderr.trim_prefix("damage: ").trim_suffix("\n")
  expect result == CommandResult { exit_code: 2, stderr: "damage: {reason}\n" }
  reason
}

// What an audit printed, cut at its blank lines. Each of `findings` begins with its heading.
pub data Printout {
  exit_code: Int,
  overview: Text,
  findings: List<Text>,
  charts: List<Text>,
  verdict: Text,
}

const above_charts = """
  HITS TO DEFEAT
    Bars are on a log scale. ! is more hits than in the row above, and * is an overflow.
  """

// Expects the file to be audited, with a chart for each enemy.
pub fn printout_of(file: Str) -> Printout {
  result = audit_of(file)
  expect result.stderr == "" and result.stdout.ends_with("\n")

  var parts = result.stdout.trim_suffix("\n").split_text("\n\n").map(part => "{part}")
  overview = parts.remove(0)
  verdict = parts.pop() else panic("a report has a verdict")
  var charts = List<Text>()
  if parts.find(above_charts) is some(index) {
    charts = parts.split_off(index + 1)
    parts.truncate(index)
    expect not charts.is_empty()
  }

  expect charts.size == file.count("\nenemy ")
  Printout { exit_code: result.exit_code, overview, findings: parts, charts, verdict }
}

fn Printout.position(self, heading: Str) -> Size {
  @findings.find_where(section => section.starts_with("{heading}\n"))
    else panic("the report has no {heading}")
}

pub fn Printout.section(self, heading: Str) -> Text { @findings[@position(heading)] }

// Returns this section, the findings after it, and the verdict.
pub fn Printout.ending(self, heading: Str) -> Text {
  (@findings[@position(heading)..] + [@verdict]).join("\n\n")
}

pub fn Printout.without(self, heading: Str) -> Printout {
  var rest = self
  _ = rest.findings.remove(@position(heading))
  rest
}

pub const passed = "PASSED: no overflows, divisions by zero or backward results."

const metal_slime = """
  numbers uint16
  damage = attack * 2 + 100 - defense
  range attack 70..80
  range defense 0..99
  range level 1..1
  enemy "Metal Slime" hp 400 defense 255
  """

test "an overflow against an enemy outside the defense range fails the audit" {
  printout = printout_of(metal_slime)
  expect printout.exit_code == 1
  expect printout.section("ENEMIES OUTSIDE THE DEFENSE RANGE")
    .contains("Step `damage` (line 2) is the first to overflow")
}

test "an enemy outside the defense range is audited with its own element alone" {
  ranges = sword.replace("1..30", "1..20")
  sound = "\nenemy \"Golem\" hp 90 defense 5 element weak"
    + "\nenemy \"Ghost\" hp 90 defense -19 element plain"
    + "\nenemy \"Bat\" hp 90 defense 4 element weak"
  expect printout_of(ranges + sound).exit_code == 0

  printout = printout_of(ranges + sound + "\nenemy \"Wisp\" hp 90 defense -19 element weak")
  expect printout.section("ENEMIES OUTSIDE THE DEFENSE RANGE").starts_with("""
    ENEMIES OUTSIDE THE DEFENSE RANGE
      Golem, at defense 5: nothing goes wrong.
      Ghost, at defense -19: nothing goes wrong.
      Wisp, at defense -19: 1 overflow, 2 backward results.
        Step `damage` (line 3) is the first to overflow in 1 combination.
          First at attack 20, defense -19, level 10, element weak:
            base    20 * 10 - (-19) = 219
    """)
  expect printout.verdict == "FAILED: problems with 1 enemy outside the defense range."
}

const early_game = """
  numbers int16
  damage = max(attack * 2 + level - defense, 1)
  range attack 19..26
  range defense 0..40
  range level 1..20

  """

test "bad levels are refused at the enemy's line" {
  enemies = """
    enemy "Slime" hp 100 defense 2 levels 1..5
    enemy "Golem" hp 200 defense 30 levels {each("20..16", "16..40000", "16")}
    """

  expect refusal(audit_of(early_game + enemies)).starts_with("line 7: ")
}

test "an upgrade isn't judged at levels where the enemy isn't met" {
  file = early_game + """
    range strength 5..6
    weapon "Iron Sword" attack 20
    weapon "Twin Blades" attack 14 strikes 2 from "Iron Sword"
    enemy "Slime" hp 100 defense 2 levels 1..5
    enemy "Golem" hp 200 defense 30 levels 16..20
    """

  expected = """
    WEAPON UPGRADES
      Iron Sword to Twin Blades, 20 cases: 20 better.
        Fewer turns in 11, more in 0.

    PASSED: no overflows, divisions by zero or backward results.
    """

  last_chart = """
      Golem: 200 hp, defense 30, levels 16..20
        attack     level 16           level 18          level 20
            19  9  ██████████████  8  █████████████  8  █████████████
            20  8  █████████████   8  █████████████  7  █████████████
            21  8  █████████████   7  █████████████  7  █████████████
            22  7  █████████████   7  █████████████  6  ████████████
            23  7  █████████████   6  ████████████   6  ████████████
            24  6  ████████████    6  ████████████   6  ████████████
            25  6  ████████████    6  ████████████   5  ███████████
            26  6  ████████████    5  ███████████    5  ███████████
    """

  printout = printout_of(file)
  expect printout.exit_code == 0 and printout.ending("WEAPON UPGRADES") == expected
  expect printout.charts.last() == last_chart
}

test "an enemy with no levels is met along the whole range" {
  file = early_game + """
    range strength 5..6
    weapon "Iron Sword" attack 20
    weapon "Twin Blades" attack 14 strikes 2 from "Iron Sword"
    enemy "Crab" hp 100 defense 17
    enemy "Golem" hp 200 defense 30 levels 2..6
    """

  expected = """
    WEAPON UPGRADES
      Iron Sword to Twin Blades, 50 cases: 46 better, 2 same, 2 worse.
        Fewer turns in 28, more in 1.
        Worse against Golem (2).
        In the worst, against Golem at strength 5, a turn's damage goes from 22 to 20:
          Iron Sword, 1 strike: attack 25, defense 30, level 2
            damage  max(25 * 2 + 2 - 30, 1) = 22
          Twin Blades, 2 strikes: attack 19, defense 30, level 2
            damage  max(19 * 2 + 2 - 30, 1) = 10

    FAILED: 1 worse weapon upgrade.
    """

  last_chart = """
      Golem: 200 hp, defense 30, levels 2..6
        attack      level 2             level 4            level 6
            19  20  ██████████████  17  █████████████  15  █████████████
            20  17  █████████████   15  █████████████  13  ████████████
            21  15  █████████████   13  ████████████   12  ████████████
            22  13  ████████████    12  ████████████   10  ███████████
            23  12  ████████████    10  ███████████    10  ███████████
            24  10  ███████████     10  ███████████     9  ███████████
            25  10  ███████████      9  ███████████     8  ██████████
            26   9  ███████████      8  ██████████      8  ██████████
    """

  printout = printout_of(file)
  expect printout.exit_code == 1 and printout.ending("WEAPON UPGRADES") == expected
  expect printout.charts.last() == last_chart
}

test "an enemy may have one or two levels, and elements after them" {
  file = """
    numbers int16
    levels = attack + level
    damage = max(levels - defense, 1) * element / 100
    range attack 10..13
    range defense 0..9
    range level 1..9
    range strength 1..2
    element neutral 100
    element levels 50
    weapon "Club" attack 9
    weapon "Torch" attack 11 kind fire from "Club"
    enemy "Drake" hp 60 defense 4 levels 7..7 element neutral against fire levels
    enemy "Ghost" hp 60 defense 4 levels 2..3 element levels
    """

  expected = """
    WEAPON UPGRADES
      Club to Torch, 6 cases: 4 better, 2 resisted.
        Fewer turns in 4, more in 2.
        Resisted by Drake (2).

    PASSED: no overflows, divisions by zero or backward results.
    """

  last_chart = """
      Ghost: 60 hp, defense 4, levels 2..3, element levels
        attack      level 2             level 3
            10  15  ██████████████  15  ██████████████
            11  15  ██████████████  12  █████████████
            12  12  █████████████   12  █████████████
            13  12  █████████████   10  ████████████
    """

  printout = printout_of(file)
  expect printout.exit_code == 0 and printout.ending("WEAPON UPGRADES") == expected
  expect printout.charts.last() == last_chart
}

test "an enemy outside the defense range is audited at just its levels" {
  file = """
    numbers uint16
    damage = attack * 2 + level - defense
    range attack 10..12
    range defense 0..20
    range level 1..50
    enemy "Knight" hp 90 defense 40 levels 17..25
    enemy "Metal King" hp 90 defense 60 levels 45..60
    """

  expected = """
    ENEMIES OUTSIDE THE DEFENSE RANGE
      Knight, at defense 40, levels 17..25: 4 overflows, 5 backward results.
        Step `damage` (line 2) is the first to overflow in 4 combinations.
          First at attack 10, defense 40, level 17:
            damage  10 * 2 + 17 - 40 = 65533
                    ^ overflow: 37 - 40 is -3, which wraps to 65533
        One more attack gives less damage in 3 cases.
          5 combinations give less damage than some lower attack does.
          3 cases with an overflow, on reaching attack 11..12.
          In the worst, damage goes from 65534 to 0:
            attack 10, defense 40, level 18
              damage  10 * 2 + 18 - 40 = 65534
                      ^ overflow: 38 - 40 is -2, which wraps to 65534
            attack 11, defense 40, level 18
              damage  11 * 2 + 18 - 40 = 0
        One more level gives less damage in 2 cases.
          14 combinations give less damage than some lower level does.
          2 cases with an overflow, on reaching level 18, 20.
          In the worst, damage goes from 65535 to 0:
            attack 11, defense 40, level 17
              damage  11 * 2 + 17 - 40 = 65535
                      ^ overflow: 39 - 40 is -1, which wraps to 65535
            attack 11, defense 40, level 18
              damage  11 * 2 + 18 - 40 = 0
      Metal King, at defense 60, levels 45..60: nothing goes wrong.

    FAILED: problems with 1 enemy outside the defense range.
    """

  last_chart = """
      Metal King: 90 hp, defense 60, levels 45..60
        attack      level 45           level 52       level 60
            10  18  ██████████████  8  ██████████  5  ████████
            11  13  █████████████   7  ██████████  5  ████████
            12  10  ███████████     6  █████████   4  ███████
    """

  printout = printout_of(file)
  expect printout.exit_code == 1
  expect printout.ending("ENEMIES OUTSIDE THE DEFENSE RANGE") == expected
  expect printout.charts.last() == last_chart
}

// With defense 0, this first overflows at level 26.
const post_game = """
  numbers uint8
  damage = attack * level - defense
  range attack 10..10
  range defense 0..9
  range level 1..20

  """

test "an overflow at a level outside the range is explained, and fails the audit" {
  file = post_game + """
    enemy "Omega" hp 900 defense 0 levels 26..26
    enemy "Dragon" hp 900 defense 0 levels 20..25
    enemy "Dummy" hp 9 defense 1 levels 0..0
    enemy "Statue" hp 9 defense 10 levels 0..0
    """

  expected = """
    ENEMIES OUTSIDE THE DEFENSE RANGE
      Statue, at defense 10, levels 0..0: 1 overflow.
        Step `damage` (line 2) is the first to overflow in 1 combination.
          First at attack 10, defense 10, level 0:
            damage  10 * 0 - 10 = 246
                    ^ overflow: 0 - 10 is -10, which wraps to 246

    ENEMIES OUTSIDE THE LEVEL RANGE
      Omega, at defense 0, levels 26..26: 1 overflow.
        Step `damage` (line 2) is the first to overflow in 1 combination.
          First at attack 10, defense 0, level 26:
            damage  10 * 26 - 0 = 4
                    ^ overflow: 10 * 26 is 260, which wraps to 4
      Dummy, at defense 1, levels 0..0: 1 overflow.
        Step `damage` (line 2) is the first to overflow in 1 combination.
          First at attack 10, defense 1, level 0:
            damage  10 * 0 - 1 = 255
                    ^ overflow: 0 - 1 is -1, which wraps to 255

    FAILED: problems with 1 enemy outside the defense range, problems with 2 enemies outside the level range.
    """

  printout = printout_of(file)
  expect printout.exit_code == 1
  expect printout.ending("ENEMIES OUTSIDE THE DEFENSE RANGE") == expected
}

test "a sound enemy's levels add nothing to a report but its chart" {
  levels = each("1..20", "5..6", "20..25", "21..25")
  printout = printout_of(post_game + "enemy \"Dragon\" hp 900 defense 0 levels {levels}")
  expect printout.charts[0].starts_with("  Dragon: 900 hp, defense 0, levels {levels}\n")
  expect printout.exit_code == 0 and Printout { ..printout, charts: [] } == printout_of(post_game)
}

test "the attacks that beat a boss outside the ranges aren't simply called useless" {
  file = """
    numbers int32
    damage = min(max(attack * 4 - defense, 1), 99)
    range attack 1..99
    range defense 0..50
    range level 1..20
    enemy "Boss" hp 900 defense 255
    """

  printout = printout_of(file)
  expect printout.exit_code == 0
  for stretch in ["attack 38..99", "level 1..20"] {
    expect printout.section("USELESS UPGRADES")
      .contains("along {stretch}, except perhaps against 1 enemy outside the ranges.\n")
  }
}

test "an enemy is one exception, even if it isn't shown or leaves both ranges" {
  file = """
    numbers int32
    damage = max(attack + level - defense, 1)
    range attack 1..3
    range defense 10..10
    range level 1..1
    enemy "Slime" hp 5 defense 10
    enemy "Shade" hp 50 defense 10 levels 20..20
    enemy "Omega" hp 50 defense 12 levels 20..20
    """

  expect printout_of(file)
    .section("USELESS UPGRADES")
    .contains("along attack 1..3, except perhaps against 2 enemies outside the ranges.\n")
}

test "a useless stretch makes an exception of each enemy that it wasn't tried on" (_run: u32) {
  file = any_file()
  text = file + any_enemies(formula.parse(file))
  trace(text)
  made_up = formula.parse(text)
  tried = Set.of(combinations(made_up).map(at => (Int(at.defense), Int(at.level))))
  untried = made_up.enemies.count(enemy => {
    levels = enemy.levels else made_up.level
    not (tried.has((enemy.defense, levels.low)) and tried.has((enemy.defense, levels.high)))
  })

  exception: Text? = match untried {
    0 => none
    1 => "1 enemy outside the ranges."
    else => "{untried} enemies outside the ranges."
  }

  for line in printout_of(text).findings.join("\n").lines() {
    if line.contains("Whatever") {
      expect line.cut_text(", except perhaps against ").1 == exception
    }
  }
}
