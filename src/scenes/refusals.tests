// Bad input, which exits with 2. Mistakes about weapons, levels and typing are with those subjects.
import sim
import server/scenarios
import ../main { audit_of, refusal, run_with, work_of }
import ../samples { any_file_with_enemies, file_with, sword }

with scenarios

test "bad input is refused with exit code 2" {
  stats = "--attack 1 --defense 1 --level"
  expect refusal(work_of(sword, "{stats} 1")) == "--element has to be one of: plain, weak"
  expect refusal(work_of(sword, "{stats} 40000")) == "40000 doesn't fit in int16"
  expect refusal(run_with(sword, "work lost {stats} 1")) == "lost: no such file or folder"
  expect refusal(work_of(sword.replace("base *", "bass *"), "{stats} 1"))
    == "line 3: `bass` isn't a stat or an earlier step"
}

test "stacked multipliers in a rounding function are refused, with both ways out" {
  expect refusal(audit_of(file_with(["damage = round(attack * 150 / 100 * 125 / 100)"])))
    == "line 2: round only rounds its last division, so write one division, as in "
      + "round(a * 3 * 5 / 8), or put the others in parentheses, as in round((a * 3 / 2) * 5 / 4)"

  file = file_with(["base = attack / 2 / 3", "damage = 1 + round_up((base / 2 / 3))"])
  expect refusal(audit_of(file)).starts_with("line 3: round_up only rounds its last division")
}

test "a last step that isn't damage is refused at its line" {
  expect refusal(audit_of(file_with(["damage = attack", "capped = min(damage, 5)"])))
    == "line 3: the last step has to be called `damage`"
  expect refusal(audit_of(file_with([]))) == "the last step has to be called `damage`"
}

// Makes up a line that spoils a good file, when it's put anywhere below the last step.
fn any_bad_line() -> List<u8> {
  if Sim.below(2) == 0 {
    mistakes = ["total = 1", "damage = 1", "x ＝ 1", "x =", "range level 1..1", "element", "enemy"]
    return copy sim.one_of(mistakes).bytes
  }

  // No byte beyond ASCII is a character by itself.
  stray = [u8(0x80 + Sim.below(0x80))]
  concat([sim.one_of(["", "# 炎", "enemy \""]), stray, sim.one_of(["", " = 1"])])
}

test "when one line spoils a file, the refusal gives that line" (_run: u32) {
  (above, some(below)) = any_file_with_enemies().cut_text("enemy ") else panic("it has an enemy")
  good = "# 剣\n\n{above}\n# 敵\nenemy {below}"
  var lines = good.lines().map(line => copy line.bytes)
  index = 2 + above.lines().size + Sim.below(4)
  lines.insert(index, any_bad_line())
  bytes = concat([sim.one_of(["", "\u{feff}"]), lines.join(sim.one_of(["\n", "\r\n"]))])
  trace(bytes.utf8_lossy())
  expect refusal(audit_of(bytes)).trim_prefix("f.txt: ").starts_with("line {index + 1}: ")
}

test "a kind that no enemy names comes after too large ranges, and before too large an enemy" {
  file = """
    numbers uint32
    damage = attack
    range attack 0..4294967295
    range defense 0..0
    range level 1..1
    range strength 0..0
    enemy "Boss" hp 900 defense 0 levels 0..4294967295
    weapon "Flame" attack 0 kind fire
    """

  stats = "--attack 1 --defense 0 --level 1"
  expect refusal(work_of(file, stats)).starts_with("line 8: no enemy names the kind `fire`")
  expect refusal(work_of(file.replace("level 1..1", "level 0..4294967295"), stats))
    == "the ranges have too many combinations to count"
}
