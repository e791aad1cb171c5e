fn parsed(text: Str) -> Expression {
  var input = scan.new(text)
  expression = parse(edit input, Scope { number_type: :int16, steps: ["base", "威力"] })
  input.expect_end()
  expression
}

fn mistake(text: Str) -> Text {
  _ = parsed(text) catch e { return e.message }
  "accepted"
}

test "multiplying comes before adding, and equals go left to right" {
  expect parsed("1 + 2 * 3")
    == :operation(:add, :number(1), :operation(:multiply, :number(2), :number(3)))
  expect parsed("1 - 2 - 3") == parsed("(1 - 2) - 3")
  expect parsed("attack * 3 / 2") == parsed("(attack * 3) / 2")
  expect parsed("-attack * 2") == parsed("(0 - attack) * 2")
  expect parsed("attack -1") == parsed("attack - 1")
}

test "names, functions and choices" {
  expect parsed("max(威力, -32768)") == :operation(:maximum, :step(1), :number(-32_768))
  expect parsed("round_up(base / level)") == :operation(:divide(:up), :step(0), :stat(:level))
  expect parsed("if level >= 5 then element else 0")
    == :choice(:at_least, :stat(:level), :number(5), :element, :number(0))
  expect parsed("if 1 < 2 then 3 else if 4 != 5 then 6 else 7 + 8")
    == parsed("if 1 < 2 then 3 else (if 4 != 5 then 6 else (7 + 8))")
}

test "a mistake says what's wrong" {
  expect mistake("atack") == "`atack` isn't a stat or an earlier step"
  expect mistake("32768") == "32768 doesn't fit in int16"
  expect mistake("99999999999999999999") == "99999999999999999999 doesn't fit in int16"
  expect mistake("2attack") == "expected a whole number"
  expect mistake("attack * 1.5") == "numbers are whole, so write a multiplier like 1.5 as `* 3 / 2`"
  expect mistake("attack +") == "expected a number, a name or `(`"
  expect mistake("if level then 1 else 2") == "expected one of < <= > >= == !="
  expect mistake("if level > 1 then 1") == "expected `else`"
  expect mistake("round(attack / 2 + 1)")
    == "round needs a division as its last operation, as in round(a * 3 / 2)"
}

test "a step too deep for the stack is refused" {
  text = each("(", "-", "1 + ", "if 1 < 2 then ").repeat(100_000)
  expect mistake(text) == "this step is too long, so split it into several"
}
