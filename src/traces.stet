// What a program's nodes come to for one combination. Nothing here runs. The compiler's claims and
// the plan's are each about every trace that follows the nodes, and `exists` shows that there's
// one.
import ./formula { Combination, Formula, Range }
import ./meaning
import ./numbers { Comparison, NumberType, Operator }
import ./program { Node }
import ./rows { Test }

// What a node is known to be. That's usually one number, but after a division by zero, or on the
// side of an `if` that isn't taken, a value may be rubbish and a blame only known to be in a range.
pub spec data Known { low: Int = 0, high: Int = 0, is_rubbish: Bool = false }

pub spec fn exactly(number: Int) -> Known { Known { low: number, high: number } }

pub spec fn rubbish() -> Known { Known { is_rubbish: true } }

pub spec fn Known.is_exact(self) -> Bool { not @is_rubbish and @low == @high }

pub spec fn Known.is_within(self, range: Range) -> Bool {
  @is_rubbish or range.low <= @low <= @high <= range.high
}

pub spec fn Known.may_be(self, number: Int) -> Bool { @is_rubbish or @low <= number <= @high }

pub spec fn Known.meets(self, range: Range) -> Bool {
  @is_rubbish or max(@low, range.low) <= min(@high, range.high)
}

// Says whether the operation has a definite answer.
pub spec fn has_answer(
  operator: Operator,
  left: Known,
  right: Known,
  number_type: NumberType,
) -> Bool {
  left.is_exact()
    and right.is_exact()
    and number_type.has(left.low)
    and number_type.has(right.low)
    and not operator.divides_by_zero(right.low)
}

pub spec fn operation(
  operator: Operator,
  left: Known,
  right: Known,
  number_type: NumberType,
) -> Known {
  if left.is_rubbish or right.is_rubbish {
    rubbish()
  } else if operator is :minimum | :maximum {
    Known {
      low: operator.answer(left.low, right.low),
      high: operator.answer(left.high, right.high),
    }
  } else if has_answer(operator, left, right, number_type) {
    exactly(number_type.wrapped(operator.answer(left.low, right.low)))
  } else {
    rubbish()
  }
}

pub spec fn overflow(
  operator: Operator,
  left: Known,
  right: Known,
  check: Int,
  number_type: NumberType,
) -> Known {
  if has_answer(operator, left, right, number_type) {
    exactly(
      if number_type.has(operator.answer(left.low, right.low)) { rows.no_blame } else { check }
    )
  } else {
    Known { low: check, high: rows.no_blame }
  }
}

pub spec fn either(yes: Known, no: Known) -> Known {
  if yes.is_rubbish or no.is_rubbish { return rubbish() }
  Known { low: min(yes.low, no.low), high: max(yes.high, no.high) }
}

pub spec fn choice(test: Test, left: Known, right: Known, yes: Known, no: Known) -> Known {
  if not (left.is_exact() and right.is_exact()) { return either(yes, no) }
  if test.holds(left.low, right.low) { yes } else { no }
}

// `bonus` is the element's, and `known` has an item for each node.
pub spec data Trace { number_type: NumberType, at: Combination, bonus: Int, known: List<Known> }

pub spec fn Trace.of(self, id: Int) -> Known { @known.get(id) else rubbish() }

// What a node comes to, given the nodes that it uses.
pub spec fn Trace.work(self, node: Node) -> Known {
  match node {
    :number(value) => exactly(value)
    :stat(stat) => exactly(@at.get(stat))
    :element => exactly(@bonus)
    :operation(operator, a, b) => operation(operator, @of(a), @of(b), @number_type)
    :choice(test, a, b, yes, no) => choice(test, @of(a), @of(b), @of(yes), @of(no))
    :overflow(operator, a, b, check) => overflow(operator, @of(a), @of(b), check, @number_type)
  }
}

// A node may be replaced by a number, so it can be definite where it might have been rubbish.
pub spec fn Trace.gives(self, id: Int, known: Known) -> Bool {
  known.is_rubbish or @of(id) == known
}

pub spec fn Trace.chosen(
  self,
  comparison: Comparison,
  left: Int,
  right: Int,
  yes: Int,
  no: Int,
) -> Known {
  if not (@of(left).is_exact() and @of(right).is_exact()) { return either(@of(yes), @of(no)) }
  if comparison.is_true(@of(left).low, @of(right).low) { @of(yes) } else { @of(no) }
}

pub spec fn Trace.follows(self, nodes: [Node]) -> Bool {
  every id, node in nodes { @of(id) == @work(node) }
}

pub spec fn Trace.is_for(self, formula: Formula) -> Bool {
  @number_type == formula.number_type and formula.has(@at) and @bonus == meaning.bonus(formula, @at)
}

// Works out the first `count` nodes in turn.
pub spec fn of(formula: Formula, at: Combination, nodes: [Node], count: Int) -> Trace {
  require 0 <= count <= nodes.size
  claim result.known.size == count and result.at == at
  claim result.number_type == formula.number_type and result.bonus == meaning.bonus(formula, at)

  if count == 0 {
    return Trace {
      number_type: formula.number_type,
      at,
      bonus: meaning.bonus(formula, at),
      known: [],
    }
  }

  before = of(formula, at, nodes, count - 1)
  Trace { ..before, known: before.known + [before.work(nodes[count - 1])] }
}

pub proof fn exists(formula: Formula, at: Combination, nodes: [Node], count: Int) {
  require 0 <= count <= nodes.size,
    every id, node in nodes { node.can_be_at(id, formula.number_type) }

  claim of(formula, at, nodes, count).follows(nodes[..count])

  if count > 0 { exists(formula, at, nodes, count - 1) }
}
