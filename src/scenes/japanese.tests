// Japanese names, full-width typing and other encodings.
import server/scenarios { CommandResult }
import ../main { audit_of, refusal, work_of }
import ../samples { file_with }

with scenarios

test "full-width spaces and digits are read, in a file and in --element" {
  file = file_with([
    "　攻撃１　=　attack * ２　# 基本",
    "\u{3000}",
    "damage = 攻撃1 * element / １0０",
    "element　炎・氷{each("2", "２")}　１５０",
  ])

  stats = "--attack 7 --defense 0 --level 1"
  expect work_of(file, "{stats} --element 炎・氷{each("2", "２")}")
    == CommandResult { stdout: "攻撃1   7 * 2 = 14\ndamage  14 * 150 / 100 = 21\n" }
}

test "a file with Japanese typing is audited" {
  file = """
    numbers int32
    物理・威力 = attack * ３
    damage = 物理・威力
    range　attack　１..１２
    range defense ０..０
    range level 1..1
    """

  expect audit_of(file) == CommandResult {
    stdout: """
      Tried 12 combinations in int32: attack 1..12, defense 0..0, level 1..1.
      Damage runs from 3 to 36.

      OVERFLOWS
        None.

      BACKWARD RESULTS
        More attack never gives less damage.

      USELESS UPGRADES
        One more attack never leaves the damage the same.

      PASSED: no overflows, divisions by zero or backward results.

      """,
  }
}

test "Japanese typing that's refused is given the reason" {
  expect refusal(audit_of(file_with(["damage ＝ attack"])))
    == "line 2: can't read `＝` (U+FF1D) here"
  expect refusal(audit_of(file_with(["攻撃１ = attack", "攻撃1 = attack * 2", "damage = 攻撃1"])))
    == "line 3: there's already a step called `攻撃1`"
}

test "a file saved as Shift-JIS is refused at its first line that isn't UTF-8" {
  attack: List<u8> = [0x8d, 0x55, 0x8c, 0x82]  // This is 攻撃.
  expect refusal(audit_of(concat(["numbers int32\r\n", attack, " = attack\r\ndamage = ", attack])))
    == "f.txt: line 2: it isn't UTF-8 text"
}
