// The right-hand side of a step, and its parser.
import scan
import unicode
import ./numbers { Comparison, NumberType, Operator, Value }

pub type Stat = attack | defense | level

pub type Expression =
  | number(Value)
  | stat(Stat)
  | element
  | step(Size)
  | operation(Operator, Expression, Expression)
  | choice(Comparison, left: Expression, right: Expression, yes: Expression, no: Expression)

pub fn Expression.uses_element(self) -> Bool {
  match self {
    :element => true
    :number(_) | :stat(_) | :step(_) => false
    :operation(_, left, right) => left.uses_element() or right.uses_element()
    :choice(_, left, right, yes, no) =>
      left.uses_element() or right.uses_element() or yes.uses_element() or no.uses_element()
  }
}

// Says whether every number that's written in it fits the type.
pub spec fn Expression.fits(self, number_type: NumberType) -> Bool {
  match self {
    :number(value) => number_type.has(value)
    :stat(_) | :element | :step(_) => true
    :operation(_, left, right) => left.fits(number_type) and right.fits(number_type)
    :choice(_, left, right, yes, no) => left.fits(number_type)
      and right.fits(number_type)
      and yes.fits(number_type)
      and no.fits(number_type)
  }
}

// What an expression can refer to. `steps` has the names of the steps above it.
pub data Scope { number_type: NumberType, steps: List<Text> = [] }

// Everything that walks an expression is recursive, so its depth has to fit on the stack.
const max_terms = 500

const words = ["element", "if", "then", "else", "min", "max", "round", "round_down", "round_up"]

pub fn is_reserved(name: Str) -> Bool {
  words.any(word => word == name) or Stat.from_name(name) is not none
}

fn is_letter(char: Char) -> Bool { unicode.is_letter(char) or char == '_' }

// Returns the name or the number that comes next, or "" if something else does.
pub fn read_word(edit input: scan.Scanner) -> Text {
  _ = input.skip_to_token()
  is_name = input.peek() is some(first) and is_letter(first)
  input.eat_chars_while(char => is_letter(char) or char.is_digit() or (is_name and char == '・'))
}

pub fn expect_word(edit input: scan.Scanner, word: Str) {
  if read_word(edit input) != word { fail input.error("expected `{word}`") }
}

// Reads the next word only if it's this one.
pub fn eat_word(edit input: scan.Scanner, word: Str) -> Bool {
  var ahead = input
  if read_word(edit ahead) != word { return false }
  input = ahead
  true
}

pub fn read_number(edit input: scan.Scanner, number_type: NumberType) -> Value {
  claim if succeeds { number_type.has(result) }

  sign = if input.eat_token("-") { "-" } else { "" }
  digits = read_word(edit input)
  if digits.is_empty() or not digits.bytes.all(byte => byte.is_digit()) {
    fail input.error("expected a whole number")
  }

  if input.rest.starts_with(".") and not input.rest.starts_with("..") {
    fail input.error("numbers are whole, so write a multiplier like 1.5 as `* 3 / 2`")
  }

  if "{sign}{digits}".to_int() is some(number) and number_type.holds(number) { return number }
  fail input.error("{sign}{digits} doesn't fit in {number_type.name}")
}

pub fn parse(edit input: scan.Scanner, scope: Scope) -> Expression {
  claim if succeeds { result.fits(scope.number_type) }

  var parser = Parser { scope }
  parser.expression(edit input)
}

// `is_stacked` says whether the latest division came after another, in the same parentheses. An
// Expression can't tell, since it keeps no parentheses.
type Parser { scope: Scope, terms: Int = 0, is_stacked: Bool = false }

spec fn Parser.has_read(self, expression: Expression, before: Parser) -> Bool {
  @scope.number_type == before.scope.number_type and expression.fits(@scope.number_type)
}

fn Parser.count_term(edit self, input: scan.Scanner) {
  @terms += 1
  if @terms > max_terms {
    fail input.error("this step is too long, so split it into several")
  }
}

fn Parser.expression(edit self, edit input: scan.Scanner) -> Expression {
  claim if succeeds { @has_read(result, old self) }

  if not eat_word(edit input, "if") { return @sum(edit input) }

  left = @sum(edit input)
  comparison = read_comparison(edit input)
  right = @sum(edit input)
  expect_word(edit input, "then")
  yes = @expression(edit input)
  expect_word(edit input, "else")
  :choice(comparison, left, right, yes, @expression(edit input))
}

fn read_comparison(edit input: scan.Scanner) -> Comparison {
  for comparison in Comparison.all {
    if input.eat_token(comparison.symbol) { return comparison }
  }

  fail input.error("expected one of < <= > >= == !=")
}

fn Parser.sum(edit self, edit input: scan.Scanner) -> Expression {
  claim if succeeds { @has_read(result, old self) }

  var total = @product(edit input)
  loop {
    operator: Operator = if input.eat_token("+") {
      :add
    } else if input.eat_token("-") {
      :subtract
    } else {
      break
    }

    total = :operation(operator, total, @product(edit input))
  }

  total
}

fn Parser.product(edit self, edit input: scan.Scanner) -> Expression {
  claim if succeeds { @has_read(result, old self) }

  var total = @term(edit input), has_divided = false
  loop {
    operator: Operator = if input.eat_token("*") {
      :multiply
    } else if input.eat_token("/") {
      :divide(:toward_zero)
    } else {
      break
    }

    total = :operation(operator, total, @term(edit input))
    if operator is :divide(_) {
      @is_stacked = has_divided
      has_divided = true
    }
  }

  total
}

fn Parser.term(edit self, edit input: scan.Scanner) -> Expression {
  claim if succeeds { @has_read(result, old self) }

  @count_term(input)
  if input.eat_token("(") {
    inner = @expression(edit input)
    input.expect_token(")")
    return inner
  }

  var ahead = input
  has_minus = ahead.eat_token("-")
  if ahead.skip_to_token() is some(byte) and byte.is_digit() {
    return :number(read_number(edit input, @scope.number_type))
  }

  input = ahead
  if has_minus { return :operation(:subtract, :number(0), @term(edit input)) }

  name = read_word(edit input)
  match name {
    "min" => @pair(edit input, :minimum)
    "max" => @pair(edit input, :maximum)
    "round" => @rounded(edit input, name, :nearest)
    "round_down" => @rounded(edit input, name, :down)
    "round_up" => @rounded(edit input, name, :up)
    "element" => :element
    "if" => fail input.error("put parentheses around an `if` that's part of something larger")
    "" | "then" | "else" => fail input.error("expected a number, a name or `(`")
    else => {
      if Stat.from_name(name) is some(stat) { return :stat(stat) }
      :step(
        @scope.steps.find(name) else fail input.error("`{name}` isn't a stat or an earlier step")
      )
    }
  }
}

fn Parser.pair(edit self, edit input: scan.Scanner, operator: Operator) -> Expression {
  claim if succeeds { @has_read(result, old self) }

  input.expect_token("(")
  left = @expression(edit input)
  input.expect_token(",")
  right = @expression(edit input)
  input.expect_token(")")
  :operation(operator, left, right)
}

// A rounding function changes how the division just inside it rounds.
fn Parser.rounded(
  edit self,
  edit input: scan.Scanner,
  name: Str,
  rounding: numbers.Rounding,
) -> Expression {
  claim if succeeds { @has_read(result, old self) }

  input.expect_token("(")
  inner = @expression(edit input)
  input.expect_token(")")
  :operation(:divide(:toward_zero), top, bottom) = inner
    else fail input.error("{name} needs a division as its last operation, as in {name}(a * 3 / 2)")
  if @is_stacked {
    fail input.error(
      "{name} only rounds its last division, so write one division, as in {name}(a * 3 * 5 / 8), "
        + "or put the others in parentheses, as in {name}((a * 3 / 2) * 5 / 4)"
    )
  }

  :operation(:divide(rounding), top, bottom)
}
