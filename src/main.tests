// These tests run the real main on a simulated machine.
import server/scenarios { CommandResult, run_command, write_file }

const sword = """
  numbers int16
  base = attack * level - defense
  damage = max(round(base * element / 100), 1)
  range attack 1..30
  range defense 0..4
  range level 1..10
  element plain 100
  element weak 150
  """

fn with_tool(scene: fn()) {
  scenarios.run(main, autostart: false, files: [("sword", sword)], scene)
}

fn refused(message: Str) -> CommandResult {
  CommandResult { exit_code: 2, stderr: "damage: {message}\n" }
}

test "work shows each step, and each overflow" with scenarios {
  with_tool(() => {
    expect run_command("work sword --attack 22 --defense 1 --level 10 --element weak").stdout == """
      base    22 * 10 - 1 = 219
      damage  max(round(219 * 150 / 100), 1) = 1
              ^ overflow: 219 * 150 is 32850, which wraps to -32686

      """

    write_file("zero", sword.replace("- defense", "/ defense"))
    expect run_command("work zero --attack -2 --defense 0 --level 1 --element weak")
      == CommandResult { stdout: "base  (-2) * 1 / 0 = division by zero\n" }
  })
}

test "bad input is refused with exit code 2" with scenarios {
  with_tool(() => {
    stats = "--attack 1 --defense 1 --level"
    expect run_command("work sword {stats} 1") == refused("--element has to be one of: plain, weak")
    expect run_command("work sword {stats} 40000") == refused("40000 doesn't fit in int16")
    expect run_command("work lost {stats} 1") == refused("lost: no such file or folder")

    write_file("typo", sword.replace("base *", "bass *"))
    expect run_command("work typo {stats} 1")
      == refused("line 3: `bass` isn't a stat or an earlier step")
  })
}
