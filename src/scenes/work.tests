// The `work` command.
import server/scenarios { CommandResult }
import ../main { work_of }
import ../samples { file_with, sword }

with scenarios

test "work shows each step, and each overflow" {
  expect work_of(sword, "--attack 22 --defense 1 --level 10 --element weak").stdout == """
    base    22 * 10 - 1 = 219
    damage  max(round(219 * 150 / 100), 1) = 1
            ^ overflow: 219 * 150 is 32850, which wraps to -32686

    """

  dividing = sword.replace("- defense", "/ defense")
  expect work_of(dividing, "--attack -2 --defense 0 --level 1 --element weak")
    == CommandResult { stdout: "base  (-2) * 1 / 0 = division by zero\n" }
}

test "work shows the parentheses around a rounding function's earlier divisions" {
  file = file_with([
    "twice = round((attack * 150 / 100) * 125 / 100)",
    "once = round(attack * 150 * 125 / 10000)",
    "mixed = round_up((twice / 2 + once) / 3)",
    "damage = mixed * 100 / 2 / 7",
  ])

  expect work_of(file, "--attack 3 --defense 0 --level 1") == CommandResult {
    stdout: """
      twice   round((3 * 150 / 100) * 125 / 100) = 5
      once    round(3 * 150 * 125 / 10000) = 6
      mixed   round_up((5 / 2 + 6) / 3) = 3
      damage  3 * 100 / 2 / 7 = 21

      """,
  }
}
