// What a formula means, in exact arithmetic. Nothing here runs. The plain version and the SIMD one
// are each proved to agree with it, and so with each other.
import ./expression { Expression }
import ./formula { Combination, Formula }

// `value` is none after a division by zero, and `has_overflowed` only looks as far as that.
pub spec data Outcome { value: Int?, has_overflowed: Bool = false }

// `steps` has the values of the steps above.
pub spec fn outcome(
  expression: Expression,
  formula: Formula,
  at: Combination,
  steps: [Int],
) -> Outcome {
  match expression {
    :number(value) => Outcome { value }
    :stat(stat) => Outcome { value: at.get(stat) }
    :element => Outcome { value: bonus(formula, at) }
    :step(index) => Outcome { value: steps.get(index) else 0 }
    :operation(operator, first, second) => {
      (a, b) = (outcome(first, formula, at, steps), outcome(second, formula, at, steps))
      left = a.value else return a
      so_far = a.has_overflowed or b.has_overflowed
      right = b.value else return Outcome { value: none, has_overflowed: so_far }
      if operator.divides_by_zero(right) { return Outcome { value: none, has_overflowed: so_far } }
      answer = operator.answer(left, right)
      Outcome {
        value: formula.number_type.wrapped(answer),
        has_overflowed: so_far or not formula.number_type.has(answer),
      }
    }
    :choice(comparison, first, second, yes, no) => {
      (a, b) = (outcome(first, formula, at, steps), outcome(second, formula, at, steps))
      left = a.value else return a
      so_far = a.has_overflowed or b.has_overflowed
      right = b.value else return Outcome { value: none, has_overflowed: so_far }
      side = if comparison.is_true(left, right) {
        outcome(yes, formula, at, steps)
      } else {
        outcome(no, formula, at, steps)
      }

      Outcome { value: side.value, has_overflowed: so_far or side.has_overflowed }
    }
  }
}

pub spec fn bonus(formula: Formula, at: Combination) -> Int {
  formula.elements.get(at.element)?.bonus else 0
}

// `values` has each step's result. A division by zero stops the work, in the step after those.
// `first_overflow` is the first step in which an answer didn't fit.
pub spec data Progress {
  values: List<Int> = [],
  first_overflow: Int? = none,
  divided_by_zero: Bool = false,
}

// How things stand after the first `count` steps.
pub spec fn progress(formula: Formula, at: Combination, count: Int) -> Progress {
  require 0 <= count <= formula.steps.size
  claim if result.divided_by_zero {
    result.values.size < count
  } else {
    result.values.size == count
  }

  if count == 0 { return Progress {} }
  before = progress(formula, at, count - 1)
  if before.divided_by_zero { return before }
  step = outcome(formula.steps[count - 1].expression, formula, at, before.values)
  is_first = step.has_overflowed and before.first_overflow is none
  first_overflow: Int? = if is_first { count - 1 } else { before.first_overflow }
  value = step.value else return Progress { ..before, first_overflow, divided_by_zero: true }
  Progress { values: before.values + [value], first_overflow }
}

pub spec fn of(formula: Formula, at: Combination) -> Progress {
  progress(formula, at, formula.steps.size)
}

pub proof fn stays_stopped(formula: Formula, at: Combination, count: Int, later: Int) {
  require 0 <= count <= later <= formula.steps.size, progress(formula, at, count).divided_by_zero

  claim progress(formula, at, later) == progress(formula, at, count)
}
