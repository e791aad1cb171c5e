// Runs the real main on a simulated machine, for the tests in src/scenes/.
import server/scenarios { CommandResult, run_command, write_file }

with scenarios

// Runs a command on a new machine, which has this file as f.txt.
pub fn run_with(file: [u8], command: Str) -> CommandResult {
  var result = CommandResult {}
  scenarios.run(main, autostart: false, () => {
    write_file("f.txt", file)
    result = run_command(command)
  })

  result
}

pub fn audit_of(file: [u8]) -> CommandResult { run_with(file, "audit f.txt") }

pub fn work_of(file: [u8], options: Str) -> CommandResult { run_with(file, "work f.txt {options}") }

// Expects the command to have been refused, with nothing else printed, and returns the reason.
pub fn refusal(result: CommandResult) -> Text {
  reason = result.stderr.trim_prefix("damage: ").trim_suffix("\n")
  expect result == CommandResult { exit_code: 2, stderr: "damage: {reason}\n" }
  reason
}

// What an audit printed, cut at its blank lines. Each of `findings` begins with its heading.
pub data Printout {
  exit_code: Int,
  overview: Text,
  findings: List<Text>,
  charts: List<Text>,
  verdict: Text,
}

const above_charts = """
  HITS TO DEFEAT
    Bars are on a log scale. ! is more hits than in the row above, and * is an overflow.
  """

// Expects the file to be audited, with a chart for each enemy.
pub fn printout_of(file: Str) -> Printout {
  result = audit_of(file)
  expect result.stderr == "" and result.stdout.ends_with("\n")

  var parts = result.stdout.trim_suffix("\n").split_text("\n\n").map(part => "{part}")
  overview = parts.remove(0)
  verdict = parts.pop() else panic("a report has a verdict")
  var charts = List<Text>()
  if parts.find(above_charts) is some(index) {
    charts = parts.split_off(index + 1)
    parts.truncate(index)
    expect not charts.is_empty()
  }

  expect charts.size == file.count("\nenemy ")
  Printout { exit_code: result.exit_code, overview, findings: parts, charts, verdict }
}

fn Printout.position(self, heading: Str) -> Size {
  @findings.find_where(section => section.starts_with("{heading}\n"))
    else panic("the report has no {heading}")
}

pub fn Printout.section(self, heading: Str) -> Text { @findings[@position(heading)] }

// Returns this section, the findings after it, and the verdict.
pub fn Printout.ending(self, heading: Str) -> Text {
  (@findings[@position(heading)..] + [@verdict]).join("\n\n")
}

pub fn Printout.without(self, heading: Str) -> Printout {
  var rest = self
  _ = rest.findings.remove(@position(heading))
  rest
}

pub const passed = "PASSED: no overflows, divisions by zero or backward results."
