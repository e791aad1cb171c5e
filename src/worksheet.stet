// Writes out one combination's steps with the numbers filled in, to be checked by hand.
import unicode
import ./expression { Expression, Stat }
import ./formula { Combination, Formula, Range }
import ./numbers { Operator, Value }
import ./plain

// Returns words such as "attack 5, defense 3, level 1, element weak". `along` puts a range in place
// of one of the stats.
pub fn describe(formula: Formula, at: Combination, along: (Stat, Range)? = none) -> Text {
  var parts = Stat.all.map(stat => {
    if along is some((swept, range)) and swept == stat { return "{stat.name} {range}" }
    "{stat.name} {at.get(stat)}"
  })

  if formula.elements.get(at.element) is some(element) { parts.push("element {element.name}") }
  parts.join(", ")
}

// Returns a line for each step, and one below it for each of its overflows.
pub fn lines(formula: Formula, at: Combination) -> List<Text> {
  working = plain.work(formula, at)
  numbers = Numbers { formula, at, steps: working.values }
  var rows = List<List<Text>>()
  for index, step in formula.steps {
    sum = numbers.fill_in(step.expression).text
    value = working.values.get(index)
    answer = if value is some(number) { "{number}" } else { "division by zero" }
    rows.push([step.name, if sum == answer { sum } else { "{sum} = {answer}" }])
    for overflow in working.overflows {
      if overflow.step == index { rows.push(["", overflow_text(overflow)]) }
    }

    if value is none { break }
  }

  unicode.format_table(rows, []).lines().map(line => "{line}")
}

fn overflow_text(overflow: plain.Overflow) -> Text {
  sum = operation(overflow.operator, number(overflow.left), number(overflow.right))
  "^ overflow: {sum.text} is {overflow.exact}, which wraps to {overflow.wrapped}"
}

// Some written arithmetic, and how tightly it holds together, which decides the parentheses.
type Written { text: Text, grip: Grip }
type Grip = choice | negative | sum | product | term

fn Written.at_least(self, grip: Grip) -> Text {
  if Int(@grip) >= Int(grip) { @text } else { "({@text})" }
}

type Numbers { formula: read Formula, at: Combination, steps: [Value] }

fn Numbers.fill_in(self, expression: Expression) -> Written {
  match expression {
    :number(value) => number(value)
    :stat(stat) => number(@at.get(stat))
    :element => number(@formula.elements[@at.element].bonus)
    :step(index) => number(@steps[index])
    :operation(operator, left, right) => {
      is_rounded = operator is :divide(:down | :up | :nearest)
      operation(
        operator,
        if is_rounded { @dividend(left) } else { @fill_in(left) },
        @fill_in(right),
      )
    }
    :choice(comparison, left, right, yes, no) => {
      test_left = @fill_in(left).at_least(:negative)
      test_right = @fill_in(right).at_least(:negative)
      sides = "then {@fill_in(yes).at_least(:negative)} else {@fill_in(no).text}"
      Written { text: "if {test_left} {comparison.symbol} {test_right} {sides}", grip: :choice }
    }
  }
}

// Fills in what a rounding function divides. A division that would stand beside the rounded one is
// put in parentheses, which also take in any before it.
fn Numbers.dividend(self, expression: Expression) -> Written {
  match expression {
    :operation(:multiply, left, right) => product(@dividend(left), "*", @fill_in(right))
    :operation(:divide(:toward_zero), _, _) => Written {
      text: "({@fill_in(expression).text})",
      grip: :term,
    }
    else => @fill_in(expression)
  }
}

fn number(value: Value) -> Written {
  Written { text: "{value}", grip: if value < 0 { :negative } else { :term } }
}

fn operation(operator: Operator, left: Written, right: Written) -> Written {
  match operator {
    :add => sum(left, "+", right)
    :subtract => sum(left, "-", right)
    :multiply => product(left, "*", right)
    :divide(:toward_zero) => product(left, "/", right)
    :divide(:down) => call("round_down", product(left, "/", right).text)
    :divide(:up) => call("round_up", product(left, "/", right).text)
    :divide(:nearest) => call("round", product(left, "/", right).text)
    :minimum => call("min", "{left.text}, {right.text}")
    :maximum => call("max", "{left.text}, {right.text}")
  }
}

fn sum(left: Written, symbol: Str, right: Written) -> Written {
  Written { text: "{left.at_least(:sum)} {symbol} {right.at_least(:product)}", grip: :sum }
}

fn product(left: Written, symbol: Str, right: Written) -> Written {
  Written { text: "{left.at_least(:product)} {symbol} {right.at_least(:term)}", grip: :product }
}

fn call(name: Str, arguments: Str) -> Written {
  Written { text: "{name}({arguments})", grip: :term }
}
