// The terms in which the compiler's claims are written.
part of program

spec fn Compiler.is_traced_by(self, t: Trace) -> Bool { t.is_for(@formula) and t.follows(@nodes) }

// Compiling an expression only adds nodes, and checks for the current step.
spec fn Compiler.extends(self, before: Compiler) -> Bool {
  identical(@formula, before.formula)
    and @steps == before.steps
    and @nodes.size >= before.nodes.size
    and before.checks.is_prefix_of(@checks)
    and every check in before.checks.size..@checks.size { @checks[check].step == @steps.size }
}

spec fn Suspects.are_before(self, end: Int) -> Bool {
  (every id in @overflows { id < end }) and (every id in @zeros { id < end })
}

spec fn Blame.is_before(self, end: Int) -> Bool { @overflow < end and @zero < end }

// Says whether each step so far has its right value, unless the game has stopped.
spec fn Compiler.steps_are(self, t: Trace, so_far: meaning.Progress) -> Bool {
  so_far.divided_by_zero or has_steps(t, @steps, so_far.values)
}

spec fn has_steps(t: Trace, steps: [NodeId], values: [Int]) -> Bool {
  steps.size == values.size and every i, id in steps {
    t.of(id) == exactly(values[i]) and t.number_type.has(values[i])
  }
}

// What the expression comes to, or none if the game doesn't get as far as this step.
spec fn reached(
  t: Trace,
  formula: Formula,
  steps: [NodeId],
  expression: Expression,
) -> meaning.Outcome? {
  if steps.size > formula.steps.size { return none }
  so_far = meaning.progress(formula, t.at, steps.size)
  if so_far.divided_by_zero or not has_steps(t, steps, so_far.values) { return none }
  meaning.outcome(expression, formula, t.at, so_far.values)
}

spec fn Compiler.has_value(self, t: Trace, id: Int, expression: Expression) -> Bool {
  if reached(t, @formula, @steps, expression) is some(outcome) and outcome.value is some(value) {
    t.of(id) == exactly(value) and t.number_type.has(value)
  } else {
    true
  }
}
