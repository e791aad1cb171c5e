// The plain version of the formula: one combination at a time, as a person would work it. It
// defines what a formula means, and the SIMD version has to match it.
import ./expression { Expression }
import ./formula { Combination, Formula }
import ./numbers { Operator, Value }

pub data Overflow {
  step: Size,
  operator: Operator,
  left: Value,
  right: Value,
  exact: i128,
  wrapped: Value,
}

// `values` has each step's result. A division by zero stops the work, in the step after those.
pub data Working {
  values: List<Value> = [],
  overflows: List<Overflow> = [],
  divided_by_zero: Bool = false,
}

pub fn Working.damage(self) -> Value? {
  if @divided_by_zero { none } else { @values.last() }
}

pub fn work(formula: Formula, at: Combination) -> Working {
  var working = Working {}
  for step in formula.steps {
    value = working.evaluate(step.expression, formula, at)
      else return Working { ..working, divided_by_zero: true }
    working.values.push(value)
  }

  working
}

// Returns none if it divides by zero.
fn Working.evaluate(
  edit self,
  expression: Expression,
  formula: Formula,
  at: Combination,
) -> Value? {
  match expression {
    :number(value) => value
    :stat(stat) => at.get(stat)
    :element => formula.elements[at.element].bonus
    :step(index) => @values[index]
    :operation(operator, first, second) => {
      left = try @evaluate(first, formula, at)
      right = try @evaluate(second, formula, at)
      exact = try operator.exact(left, right)
      wrapped = formula.number_type.wrap(exact)
      if wrapped != exact {
        @overflows.push(Overflow { step: @values.size, operator, left, right, exact, wrapped })
      }

      wrapped
    }
    :choice(comparison, first, second, yes, no) => {
      left = try @evaluate(first, formula, at)
      right = try @evaluate(second, formula, at)
      if comparison.holds(left, right) {
        @evaluate(yes, formula, at)
      } else {
        @evaluate(no, formula, at)
      }
    }
  }
}
