// The examples in README.md come out as it shows them.
import server/scenarios
import ../main { audit_of, passed, printout_of, work_of }

with scenarios

const readme: Str = embed "../../README.md"
const first: Str = embed "../../examples/first.txt"
const weapons: Str = embed "../../examples/weapons.txt"

// Says whether the README has this text as an indented block.
fn is_shown(text: Str) -> Bool {
  indented = text.trim_end().lines().map(line => "    {line}".trim_end() + "\n")
  readme.contains("\n\n{indented.join("")}\n")
}

test "the first formula is audited, worked and mended as the README shows" {
  expect is_shown(first) and is_shown(audit_of(first).stdout)
  expect is_shown(work_of(first, "--attack 21 --defense 5 --level 1").stdout)
  expect printout_of(first.replace("+ 15", "+ 20")).verdict == passed
}

test "the weapons are compared as the README shows" {
  expect is_shown(weapons) and is_shown(printout_of(weapons).section("WEAPON UPGRADES"))
}
