// The terms in which the compiler's claims are written.
part of program

spec fn Compiler.is_traced_by(self, t: Trace) -> Bool { t.is_for(@formula) and t.follows(@nodes) }

// Compiling an expression only adds nodes, and checks for the current step.
spec fn Compiler.extends(self, before: Compiler) -> Bool {
  identical(@formula, before.formula)
    and @steps == before.steps
    and @nodes.size >= before.nodes.size
    and before.checks.is_prefix_of(@checks)
    and every check in before.checks.size..@checks.size { @checks[check].step == @steps.size }
}

spec fn Suspects.are_before(self, end: Int) -> Bool {
  (every id in @overflows { id < end }) and (every id in @zeros { id < end })
}

spec fn Blame.is_before(self, end: Int) -> Bool { @overflow < end and @zero < end }

// Says whether each step so far has its right value, unless the game has stopped.
spec fn Compiler.steps_are(self, t: Trace, so_far: meaning.Progress) -> Bool {
  so_far.divided_by_zero or has_steps(t, @steps, so_far.values)
}

spec fn has_steps(t: Trace, steps: [NodeId], values: [Int]) -> Bool {
  steps.size == values.size and every i, id in steps {
    t.of(id) == exactly(values[i]) and t.number_type.has(values[i])
  }
}

// What the expression comes to, or none if the game doesn't get as far as this step.
spec fn reached(
  t: Trace,
  formula: Formula,
  steps: [NodeId],
  expression: Expression,
) -> meaning.Outcome? {
  if steps.size > formula.steps.size { return none }
  so_far = meaning.progress(formula, t.at, steps.size)
  if so_far.divided_by_zero or not has_steps(t, steps, so_far.values) { return none }
  meaning.outcome(expression, formula, t.at, so_far.values)
}

spec fn Compiler.has_value(self, t: Trace, id: Int, expression: Expression) -> Bool {
  if reached(t, @formula, @steps, expression) is some(outcome) and outcome.value is some(value) {
    t.of(id) == exactly(value) and t.number_type.has(value)
  } else {
    true
  }
}

// The first check that any of these nodes blames.
spec fn least(t: Trace, ids: [NodeId]) -> Known {
  claim result.is_rubbish == any id in ids { t.of(id).is_rubbish }
  claim if result.is_rubbish {
    result == traces.rubbish()
  } else {
    max(result.low, result.high) <= rows.no_blame
  }

  claim result.is_rubbish
    or every id in ids { result.low <= t.of(id).low and result.high <= t.of(id).high }
  claim result.is_rubbish
    or result.low == rows.no_blame
    or any id in ids { result.low == t.of(id).low }
  claim result.is_rubbish
    or result.high == rows.no_blame
    or any id in ids { result.high == t.of(id).high }

  last = ids.last() else return exactly(rows.no_blame)
  traces.operation(:minimum, least(t, ids[..ids.size - 1]), t.of(last), t.number_type)
}

proof fn order_is_ignored(t: Trace, a: [NodeId], b: [NodeId]) {
  require is_permutation(a, b)

  claim least(t, a) == least(t, b)
}

// The first check of each kind that has failed.
spec data Failed { overflow: Known = exactly(rows.no_blame), zero: Known = exactly(rows.no_blame) }

spec fn Suspects.first(self, t: Trace) -> Failed {
  Failed { overflow: least(t, @overflows), zero: least(t, @zeros) }
}

spec fn Blame.first(self, t: Trace) -> Failed {
  Failed { overflow: t.of(@overflow), zero: t.of(@zero) }
}

// What one operation comes to, or none if an operand is rubbish.
spec fn outcome_of(
  operator: Operator,
  left: Known,
  right: Known,
  number_type: NumberType,
) -> meaning.Outcome? {
  if not traces.has_answer(:add, left, right, number_type) { return none }
  if operator.divides_by_zero(right.low) { return meaning.Outcome { value: none } }
  answer = operator.answer(left.low, right.low)
  meaning.Outcome {
    value: number_type.wrapped(answer),
    has_overflowed: not number_type.has(answer),
  }
}

// Says whether the checks from `start` up to `end` add the right blame for this outcome. Even where
// the game doesn't reach them, they never take the blame from an earlier check.
spec fn adds_blame(
  before: Failed,
  after: Failed,
  start: Int,
  end: Int,
  reached: meaning.Outcome?,
) -> Bool {
  is_running = before.zero == exactly(rows.no_blame)
  is_clean = before.overflow == exactly(rows.no_blame)
  keeps_earlier(before.overflow, after.overflow, start)
    and keeps_earlier(before.zero, after.zero, start)
    and if reached is some(outcome) and is_running {
      (if outcome.value is none {
        is_among(after.zero, start, end)
      } else {
        after.zero == before.zero
      })
        and if not is_clean {
          true
        } else if outcome.has_overflowed {
          is_among(after.overflow, start, min(end, after.zero.low))
        } else {
          after.overflow.low > after.zero.low or after.overflow == before.overflow
        }
    } else {
      true
    }
}

spec fn is_among(blame: Known, start: Int, end: Int) -> Bool {
  blame.is_exact() and start <= blame.low < end
}

spec fn keeps_earlier(before: Known, after: Known, start: Int) -> Bool {
  before.is_rubbish
    or before.low > before.high
    or (not after.is_rubbish
      and min(before.low, start) <= after.low <= after.high <= before.high
      and after.low <= before.low)
}
