import sim
import ./samples { any_file, any_rounded, combinations, formula_of }

test "a line of a worksheet gives its answer when it's worked alone" (_run: u32) {
  text = any_file()
  trace(text)
  made_up = formula.parse(text)
  at = sim.one_of(combinations(made_up))
  for line in lines(made_up, at) {
    if line.contains("^ overflow") { continue }
    (_, some(rest)) = line.cut(' ') else panic("a line has a name and a sum")
    (sum, answer) = rest.trim().cut_text(" = ")
    alone = plain.work(formula_of(made_up.number_type.name, ["damage = {sum}"]), at)
    expect alone.damage() == (answer else sum).to_int()
  }
}

test "parentheses are kept only where they're needed" {
  step = "damage = (attack - (level - 2)) * (3 / 2) + (4 * defense) - (if level > 0 then 1 else 2)"
  at = Combination { attack: 9, defense: -1, level: 5, element: 0 }
  expect lines(formula_of("int8", [step]), at)
    == ["damage  (9 - (5 - 2)) * (3 / 2) + 4 * (-1) - (if 5 > 0 then 1 else 2) = 1"]
}

test "a rounding function's earlier divisions get no more parentheses than they need" {
  (typed, shown) = each(
    ("round((9 / 2 * 5) / 3)", "round((9 / 2) * 5 / 3) = 7"),
    ("round(((90 / 2) * 5 / 4) / 3)", "round((90 / 2 * 5 / 4) / 3) = 19"),
    ("round_up((9 / 2 / 2 + 1) / (9 / 2 / 2))", "round_up((9 / 2 / 2 + 1) / (9 / 2 / 2)) = 2"),
    ("round_down((round(9 / 2)) / 3) / 1 / 1", "round_down(round(9 / 2) / 3) / 1 / 1 = 1"),
  )

  made_up = formula_of("int32", ["damage = {typed}"])
  expect lines(made_up, combinations(made_up)[0]) == ["damage  {shown}"]
}

// Counts the divisions that are in just one pair of parentheses.
fn outer_divisions(text: Str) -> Int {
  var depth = 0, count = 0
  for char in text.chars {
    match char {
      '(' => depth += 1
      ')' => depth -= 1
      '/' if depth == 1 => count += 1
      else => {}
    }
  }

  count
}

test "a worked rounding function shows one division to round, and can be copied" (_run: u32) {
  var rounded = any_rounded()
  while rounded.divisions > 1 { rounded = any_rounded() }
  trace(rounded.text)
  made_up = formula_of("int32", ["damage = {rounded.text}"])
  line = lines(made_up, combinations(made_up)[0])[0]
  (sum, _) = line.trim_prefix("damage").cut_text(" = ")
  expect outer_divisions(sum) == 1
  expect formula_of("int32", ["damage = {sum}"]) == made_up
}
