// The plain version of the formula: one combination at a time, as a person would work it. It
// defines what a formula means, and the SIMD version has to match it.
import ./expression { Expression }
import ./formula { Combination, Formula }
import ./meaning
import ./numbers { Operator, Value }

pub data Overflow {
  step: Size,
  operator: Operator,
  left: Value,
  right: Value,
  exact: i128,
  wrapped: Value,
}

// `values` has each step's result. A division by zero stops the work, in the step after those.
pub data Working {
  values: List<Value> = [],
  overflows: List<Overflow> = [],
  divided_by_zero: Bool = false,
}

pub fn Working.damage(self) -> Value? {
  if @divided_by_zero { none } else { @values.last() }
}

spec fn Working.first_overflow(self) -> Int? { @overflows.first()?.step }

pub fn work(formula: Formula, at: Combination) -> Working {
  claim result.values == meaning.of(formula, at).values
  claim result.divided_by_zero == meaning.of(formula, at).divided_by_zero
  claim result.overflows.first()?.step == meaning.of(formula, at).first_overflow

  var working = Working {}
  for done, step in formula.steps {
    spec so_far = meaning.progress(formula, at, done)

    invariant not so_far.divided_by_zero and not working.divided_by_zero
    invariant working.values == so_far.values and working.first_overflow() == so_far.first_overflow

    value = working.evaluate(step.expression, formula, at) else {
      proof meaning.stays_stopped(formula, at, done + 1, formula.steps.size)
      return Working { ..working, divided_by_zero: true }
    }

    working.values.push(value)
  }

  working
}

// Returns none if it divides by zero.
fn Working.evaluate(
  edit self,
  expression: Expression,
  formula: Formula,
  at: Combination,
) -> Value? {
  spec expected = meaning.outcome(expression, formula, at, old @values)
  claim result == expected.value
  claim @values == old @values and @divided_by_zero == old @divided_by_zero
  claim if expected.has_overflowed and (old @overflows).is_empty() {
    @first_overflow() == @values.size
  } else {
    @first_overflow() == (old self).first_overflow()
  }

  match expression {
    :number(value) => value
    :stat(stat) => at.get(stat)
    :element => formula.elements[at.element].bonus
    :step(index) => @values[index]
    :operation(operator, first, second) => {
      left = try @evaluate(first, formula, at)
      right = try @evaluate(second, formula, at)
      exact = try operator.exact(left, right)
      wrapped = formula.number_type.wrap(exact)
      if wrapped != exact {
        @overflows.push(Overflow { step: @values.size, operator, left, right, exact, wrapped })
      }

      wrapped
    }
    :choice(comparison, first, second, yes, no) => {
      left = try @evaluate(first, formula, at)
      right = try @evaluate(second, formula, at)
      if comparison.holds(left, right) {
        @evaluate(yes, formula, at)
      } else {
        @evaluate(no, formula, at)
      }
    }
  }
}
