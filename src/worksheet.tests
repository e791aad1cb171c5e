import sim
import ./samples { any_file, combinations, formula_of }

test "a line of a worksheet gives its answer when it's worked alone" (_run: u32) {
  text = any_file()
  trace(text)
  made_up = formula.parse(text)
  at = sim.one_of(combinations(made_up))
  for line in lines(made_up, at) {
    if line.contains("^ overflow") { continue }
    (_, some(rest)) = line.cut(' ') else panic("a line has a name and a sum")
    (sum, answer) = rest.trim().cut_text(" = ")
    alone = plain.work(formula_of(made_up.number_type.name, ["damage = {sum}"]), at)
    expect alone.damage() == (answer else sum).to_int()
  }
}

test "parentheses are kept only where they're needed" {
  step = "damage = (attack - (level - 2)) * (3 / 2) + (4 * defense) - (if level > 0 then 1 else 2)"
  at = Combination { attack: 9, defense: -1, level: 5, element: 0 }
  expect lines(formula_of("int8", [step]), at)
    == ["damage  (9 - (5 - 2)) * (3 / 2) + 4 * (-1) - (if 5 > 0 then 1 else 2) = 1"]
}
