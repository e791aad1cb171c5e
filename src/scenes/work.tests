// The `work` command.
import server/scenarios { CommandResult }
import ../main { work_of }
import ../samples { file_with, sword }

with scenarios

test "work shows each step, and each overflow" {
  expect work_of(sword, "--attack 22 --defense 1 --level 10 --element weak").stdout == """
    base    22 * 10 - 1 = 219
    damage  max(round(219 * 150 / 100), 1) = 1
            ^ overflow: 219 * 150 is 32850, which wraps to -32686

    """

  dividing = sword.replace("- defense", "/ defense")
  expect work_of(dividing, "--attack -2 --defense 0 --level 1 --element weak")
    == CommandResult { stdout: "base  (-2) * 1 / 0 = division by zero\n" }
}

test "work shows the parentheses around a rounding function's earlier divisions" {
  file = file_with([
    "twice = round((attack * 150 / 100) * 125 / 100)",
    "once = round(attack * 150 * 125 / 10000)",
    "mixed = round_up((twice / 2 + once) / 3)",
    "damage = mixed * 100 / 2 / 7",
  ])

  expect work_of(file, "--attack 3 --defense 0 --level 1") == CommandResult {
    stdout: """
      twice   round((3 * 150 / 100) * 125 / 100) = 5
      once    round(3 * 150 * 125 / 10000) = 6
      mixed   round_up((5 / 2 + 6) / 3) = 3
      damage  3 * 100 / 2 / 7 = 21

      """,
  }
}

test "work rounds a negative division each way, and stops at a division by zero" {
  file = """
    numbers int8
    low = round_down(attack / defense)
    high = round_up(attack / defense)
    near = round(attack / defense)
    share = (low + high + near) / level
    damage = share
    range attack 1..9
    range defense 1..9
    range level 1..9
    """

  stdout = """
    low    round_down((-7) / 2) = -4
    high   round_up((-7) / 2) = -3
    near   round((-7) / 2) = -4
    share  ((-4) + (-3) + (-4)) / 0 = division by zero

    """

  expect work_of(file, "--attack -7 --defense 2 --level 0") == CommandResult { stdout }
}
