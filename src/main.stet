// The command: reads a formula file, and prints what was asked for.
import cli
import io
import system
import ./audit
import ./formula { Combination, Formula, Mistake }
import ./report
import ./typing
import ./upgrades
import ./verdict { judge }
import ./worksheet

// Checks a role-playing game's damage formula.
type Command =
  | audit(file: cli.File)       // try every combination, and exit with 1 if any goes wrong
  | work(file: cli.File, Work)  // show each step for one combination

data Work { attack: Int, defense: Int, level: Int, element: Text? }

Command is cli.Cli
Work is cli.Cli { element as "--element NAME" }

type Refusal { message: Text }

fn read_text(file: Path) -> Text {
  bytes = io.read(file) catch e { fail Refusal { message: e.unquoted() } }
  if bytes.utf8() is some(text) { return text }

  index = bytes.split('\n').list().find_where(line => line.utf8() is none)
    else panic("lines of UTF-8 make a file of UTF-8")
  fail Refusal { message: "{file.display()}: line {index + 1}: it isn't UTF-8 text" }
}

fn read_formula(file: Path) -> Formula {
  text = read_text(file)
  formula.parse(text) catch Mistake { line, message } {
    place = if line is some(number) { "line {number}: " } else { "" }
    fail Refusal { message: place + message }
  }
}

// A stat may be outside its range, as long as the game could hold it.
fn Work.combination(self, formula: Formula) -> Combination {
  for value in [@attack, @defense, @level] {
    if not formula.number_type.holds(value) {
      fail Refusal { message: "{value} doesn't fit in {formula.number_type.name}" }
    }
  }

  var element: Size = 0
  if formula.elements.is_empty() {
    if @element is not none { fail Refusal { message: "this formula has no elements" } }
  } else {
    names = formula.elements.map(each => each.name).join(", ")
    wanted = @element.map(name => typing.half_width(name))
    element = formula.elements.find_where(each => each.name == wanted)
      else fail Refusal { message: "--element has to be one of: {names}" }
  }

  Combination { attack: @attack, defense: @defense, level: @level, element }
}

fn run(command: Command) -> u8 {
  // It only gives 0 or 1 once all that it printed is known to be written.
  claim if succeeds and result <= 1 {
    after Console.print(_) returned _ { Stdout.flush returned :done }
  }

  code: u8 = match command {
    :audit(file) => {
      formula = read_formula(file.path())
      (found, outsiders) = (audit.run(formula), audit.outsiders(formula))
      compared = upgrades.compare(formula)
      verdict = judge(found, outsiders, compared)
      for section in report.sections(formula, found, outsiders, compared, verdict) {
        Console.print(section)
      }

      if verdict.passes() { 0 } else { 1 }
    }
    :work(file, work) => {
      formula = read_formula(file.path())
      for line in worksheet.lines(formula, work.combination(formula)) { Console.print(line) }
      0
    }
  }

  // The runtime would end the same way, but it only reports lost output if main returns 0.
  match Stdout.flush() {
    :done => code
    :failed(:closed) => 141
    :failed(_) => io.report(101, "The program couldn't write its standard output.")
  }
}

fn main() -> u8 {
  command = cli.read<Command>("damage") catch e { return cli.report(e) }
  run(command) catch refusal {
    io.report(2, "damage: {system.unquoted_line(refusal.message)}")
  }
}
