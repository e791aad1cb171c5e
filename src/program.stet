// Compiles a formula to a flat list of nodes. The checks for overflows and divisions by zero are
// nodes too, so whatever makes the arithmetic cheaper does the same for them.
part proofs/program

import ./bounds
import ./expression { Expression, Stat }
import ./formula { Formula, Range }
import ./meaning
import ./numbers { Comparison, NumberType, Operator, Value }
import ./rows { Test }
import ./traces { Known, Trace, exactly }

// A node is named by its position, and only uses the nodes before it.
pub type NodeId = Size

// `overflow` is the number of its check where that operation overflows, and `no_blame` elsewhere.
pub type Node =
  | number(Value)
  | stat(Stat)
  | element
  | operation(Operator, NodeId, NodeId)
  | choice(Test, left: NodeId, right: NodeId, yes: NodeId, no: NodeId)
  | overflow(Operator, NodeId, NodeId, check: i32)

fn Node.operands(self) -> List<NodeId> {
  claim every id: NodeId { result.has(id) == @uses(id) }

  match self {
    :number(_) | :stat(_) | :element => []
    :operation(_, a, b) | :overflow(_, a, b, _) => [a, b]
    :choice(_, a, b, yes, no) => [a, b, yes, no]
  }
}

pub spec fn Node.uses(self, id: Int) -> Bool {
  match self {
    :number(_) | :stat(_) | :element => false
    :operation(_, a, b) | :overflow(_, a, b, _) => id == a or id == b
    :choice(_, a, b, yes, no) => id == a or id == b or id == yes or id == no
  }
}

// Says whether the node only uses nodes before position `id`, and has numbers that fit a lane.
pub spec fn Node.can_be_at(self, id: Int, number_type: NumberType) -> Bool {
  match self {
    :number(value) => rows.can_hold(value, number_type)
    :stat(_) | :element => true
    :operation(_, a, b) => a < id and b < id
    :overflow(_, a, b, check) => a < id and b < id and check >= 0
    :choice(_, a, b, yes, no) => a < id and b < id and yes < id and no < id
  }
}

pub type Danger = overflow | zero_divisor
pub data Check { step: Size, danger: Danger }

// For each kind of danger, the node that gives the first check that failed, or `no_blame`.
pub data Blame { overflow: NodeId, zero: NodeId }

// The checks are in the order that the game would meet them.
pub type Program {
  pub readonly number_type: NumberType,
  pub readonly bonuses: List<Value>,
  pub readonly nodes: List<Node>,
  pub readonly checks: List<Check>,
  pub readonly damage: NodeId,
  pub readonly blame: Blame,
  pub readonly stages: Stages,
}
  claim every id, node in @nodes { node.can_be_at(id, @number_type) }
  claim every bonus in @bonuses { @number_type.has(bonus) }
  claim @damage < @nodes.size and @blame.is_before(@nodes.size)
  claim @stages.suit(@nodes)

// A formula with no elements is tried once, with no bonus.
pub fn Program.bonus(self, element: Size) -> Value {
  if @bonuses.is_empty() { 0 } else { @bonuses[element] }
}

// Says whether, for every combination in range, the nodes give the damage that the formula means,
// and blame the first step that overflows and the one that divides by zero.
pub spec fn Program.is_compiled_from(self, formula: Formula) -> Bool {
  @number_type == formula.number_type
    and @bonuses == formula.elements.map(element => element.bonus)
    and every t: Trace {
      if t.is_for(formula) and t.follows(@nodes) {
        meant = meaning.of(formula, t.at)
        blames(@checks, t.of(@blame.overflow), t.of(@blame.zero), meant)
          and (meant.divided_by_zero
            or meant.values.is_empty()
            or t.of(@damage) == exactly(meant.values[meant.values.size - 1]))
      } else {
        true
      }
    }
}

// The game never reaches a check that comes after a division by zero, so an overflow only counts if
// its check comes first.
pub spec fn blames(checks: [Check], overflow: Known, zero: Known, meant: meaning.Progress) -> Bool {
  zero_step: Int? = if meant.divided_by_zero { meant.values.size } else { none }
  zero.is_exact()
    and not overflow.is_rubbish
    and overflow.low <= overflow.high <= rows.no_blame
    and if zero_step is some(step) {
      is_in_step(checks, zero.low, step)
    } else {
      zero.low == rows.no_blame
    }
    and if meant.first_overflow is some(step) {
      overflow.is_exact() and overflow.low < zero.low and is_in_step(checks, overflow.low, step)
    } else {
      overflow.low > zero.low or overflow.low == rows.no_blame
    }
}

pub spec fn is_in_step(checks: [Check], check: Int, step: Int) -> Bool {
  0 <= check < min(checks.size, rows.no_blame) and checks[check].step == step
}

// The `shared` nodes are worked out once for all the elements. Those that the rest use are `kept`.
pub data Stages { shared: List<NodeId> = [], kept: List<NodeId> = [], each_element: List<NodeId> }

// Says whether each node but a number is in one stage, and nothing shared depends on the element.
pub spec fn Stages.suit(self, nodes: [Node]) -> Bool {
  is_rising(@shared)
    and is_rising(@each_element)
    and (every id, node in nodes {
      (node is :number(_)) != (@shared.has(id) or @each_element.has(id))
    })
    and every id in @shared {
      id < nodes.size
        and nodes[id] is not :element
        and every later in @each_element { later != id and not nodes[id].uses(later) }
    }
}

pub spec fn is_rising(ids: [NodeId]) -> Bool {
  every j in 0..ids.size {
    every i in 0..j { ids[i] < ids[j] }
  }
}

// Each may take a whole block's memory, so more than these wouldn't stay in a core's cache.
const max_kept = 8

// The program is only right for combinations within the formula's ranges.
pub fn compile(formula: Formula) -> Program {
  claim result.is_compiled_from(formula)

  var compiler = Compiler { formula }, suspects = Suspects {}
  for done, step in formula.steps {
    invariant identical(compiler.formula, formula) and compiler.steps.size == done
    invariant suspects.are_before(compiler.nodes.size)
    invariant every t: Trace {
      if compiler.is_traced_by(t) {
        so_far = meaning.progress(formula, t.at, done)
        compiler.steps_are(t, so_far)
          and blames(
            compiler.checks,
            least(t, suspects.overflows),
            least(t, suspects.zeros),
            so_far,
          )
      }
    }

    compiler.steps.push(compiler.expression(step.expression, edit suspects))
  }

  blame = compiler.blame(suspects)
  damage = compiler.steps[formula.steps.size - 1]
  Program {
    number_type: formula.number_type,
    bonuses: formula.elements.map(element => element.bonus),
    nodes: compiler.nodes,
    checks: compiler.checks,
    damage,
    blame,
    stages: compiler.stages([damage, blame.overflow, blame.zero]),
  }
}

// The blame from each check in a formula, or in one side of an `if`.
type Suspects { overflows: List<NodeId> = [], zeros: List<NodeId> = [] }

// `ranges` has the range of each node, leaving out the lanes that hold rubbish.
type Compiler {
  formula: read Formula,
  nodes: List<Node> = [],
  ranges: List<Range> = [],
  uses_element: List<Bool> = [],
  checks: List<Check> = [],
  steps: List<NodeId> = [],
}
  claim @ranges.size == @nodes.size and @uses_element.size == @nodes.size
  claim every id, node in @nodes { node.can_be_at(id, @formula.number_type) }
  claim every range in @ranges { range.fits_lanes_of(@formula.number_type) }
  claim every id, node in @nodes {
    @uses_element[id]
      or (node is not :element
        and every other in 0..id { not (node.uses(other) and @uses_element[other]) })
  }
  claim every id in @steps { id < @nodes.size }
  claim @checks.size <= rows.no_blame
  // No node is ever outside its range, which is what lets a check be left out.
  claim every t: Trace {
    if t.is_for(@formula) and t.follows(@nodes) {
      every id, range in @ranges { t.of(id).is_within(range) }
    }
  }

fn Compiler.emit(edit self, node: Node, range: Range) -> NodeId {
  proved require node.can_be_at(@nodes.size, @formula.number_type)
  proved require range.fits_lanes_of(@formula.number_type)
  proved require every t: Trace {
    if @is_traced_by(t) { t.work(node).is_within(range) }
  }

  claim @extends(old self) and @checks == old @checks and result < @nodes.size
  claim every t: Trace {
    if @is_traced_by(t) { (old self).is_traced_by(t) and t.gives(result, t.work(node)) }
  }

  simplest: Node = if range.size() == 1 { :number(range.low) } else { node }
  if @nodes.find(simplest) is some(same) { return same }
  @nodes.push(simplest)
  @ranges.push(range)
  @uses_element.push(simplest is :element or simplest.operands().any(other => @uses_element[other]))
  @nodes.size - 1
}

fn Compiler.number(edit self, value: Value) -> NodeId {
  proved require rows.can_hold(value, @formula.number_type)
  claim @extends(old self) and @checks == old @checks and result < @nodes.size
  claim every t: Trace {
    if @is_traced_by(t) {
      (old self).is_traced_by(t) and t.of(result) == exactly(value)
    }
  }

  @emit(:number(value), Range.only(value))
}

fn Compiler.expression(edit self, expression: Expression, edit suspects: Suspects) -> NodeId {
  proved require expression.fits(@formula.number_type) and suspects.are_before(@nodes.size)
  claim @extends(old self) and result < @nodes.size and suspects.are_before(@nodes.size)
  claim every t: Trace {
    if @is_traced_by(t) {
      (old self).is_traced_by(t) and @has_value(t, result, expression)
    }
  }

  claim every t: Trace {
    if @is_traced_by(t) {
      outcome = reached(t, @formula, @steps, expression)
      adds_blame(
        (old suspects).first(t),
        suspects.first(t),
        (old @checks).size,
        @checks.size,
        outcome,
      )
    }
  }

  match expression {
    :number(value) => @number(value)
    :stat(stat) => @emit(:stat(stat), @formula.range(stat))
    :element => {
      bonuses = @formula.elements.map(element => element.bonus).sorted()
      @emit(:element, Range { low: bonuses[0], high: bonuses[bonuses.size - 1] })
    }
    :step(index) => @steps[index]
    :operation(operator, first, second) => {
      left = @expression(first, edit suspects)
      right = @expression(second, edit suspects)
      @operation(operator, left, right, edit suspects)
    }
    :choice(comparison, first, second, if_so, if_not) => {
      left = @expression(first, edit suspects)
      right = @expression(second, edit suspects)
      (yes, blame_if_so) = @side(if_so)
      (no, blame_if_not) = @side(if_not)
      suspects.overflows.push(
        @choice(comparison, left, right, blame_if_so.overflow, blame_if_not.overflow)
      )
      suspects.zeros.push(@choice(comparison, left, right, blame_if_so.zero, blame_if_not.zero))
      @choice(comparison, left, right, yes, no)
    }
  }
}

fn Compiler.side(edit self, expression: Expression) -> (NodeId, Blame) {
  proved require expression.fits(@formula.number_type)
  claim @extends(old self) and result.0 < @nodes.size and result.1.is_before(@nodes.size)
  claim every t: Trace {
    if @is_traced_by(t) {
      (old self).is_traced_by(t) and @has_value(t, result.0, expression)
    }
  }

  claim every t: Trace {
    if @is_traced_by(t) {
      outcome = reached(t, @formula, @steps, expression)
      adds_blame(Failed {}, result.1.first(t), (old @checks).size, @checks.size, outcome)
    }
  }

  var suspects = Suspects {}
  value = @expression(expression, edit suspects)
  (value, @blame(suspects))
}

fn Compiler.choice(
  edit self,
  comparison: Comparison,
  left: NodeId,
  right: NodeId,
  yes: NodeId,
  no: NodeId,
) -> NodeId {
  proved require max(max(left, right), max(yes, no)) < @nodes.size
  claim @extends(old self) and @checks == old @checks and result < @nodes.size
  claim every t: Trace {
    if @is_traced_by(t) {
      (old self).is_traced_by(t) and t.gives(result, t.chosen(comparison, left, right, yes, no))
    }
  }

  if yes == no { return yes }
  node: Node = match comparison {
    :less => :choice(:less, left, right, yes, no)
    :greater => :choice(:less, right, left, yes, no)
    :at_least => :choice(:less, left, right, no, yes)
    :at_most => :choice(:less, right, left, no, yes)
    :equal => :choice(:equal, left, right, yes, no)
    :unequal => :choice(:equal, left, right, no, yes)
  }

  @emit(node, @ranges[yes].joined(@ranges[no]))
}

fn Compiler.operation(
  edit self,
  operator: Operator,
  left: NodeId,
  right: NodeId,
  edit suspects: Suspects,
) -> NodeId {
  proved require max(left, right) < @nodes.size and suspects.are_before(@nodes.size)
  claim @extends(old self) and result < @nodes.size and suspects.are_before(@nodes.size)
  claim every t: Trace {
    if @is_traced_by(t) {
      (old self).is_traced_by(t) and t.gives(result, t.work(:operation(operator, left, right)))
    }
  }

  claim every t: Trace {
    if @is_traced_by(t) {
      outcome = outcome_of(operator, t.of(left), t.of(right), t.number_type)
      adds_blame(
        (old suspects).first(t),
        suspects.first(t),
        (old @checks).size,
        @checks.size,
        outcome,
      )
    }
  }

  if operator is :minimum | :maximum {
    range = bounds.extreme(operator, @ranges[left], @ranges[right])
    return @emit(:operation(operator, left, right), range)
  }

  if operator is :divide(_) and @ranges[right].low <= 0 <= @ranges[right].high {
    check = @number(@check(:zero_divisor))
    (zero, no_blame) = (@number(0), @number(rows.no_blame))
    suspects.zeros.push(@choice(:equal, right, zero, check, no_blame))
  }

  if bounds.if_it_fits(operator, @ranges[left], @ranges[right], @formula.number_type)
      is some(range) {
    return @emit(:operation(operator, left, right), range)
  }

  check = @check(:overflow)
  blames = Range { low: check, high: rows.no_blame }
  suspects.overflows.push(@emit(:overflow(operator, left, right, check), blames))
  @emit(:operation(operator, left, right), Range.whole(@formula.number_type))
}

fn Compiler.check(edit self, danger: Danger) -> i32 {
  require @checks.size < rows.no_blame

  @checks.push(Check { step: @steps.size, danger })
  i32(@checks.size - 1)
}

fn Compiler.blame(edit self, suspects: Suspects) -> Blame {
  proved require suspects.are_before(@nodes.size)
  claim @extends(old self) and @checks == old @checks and result.is_before(@nodes.size)
  claim every t: Trace {
    if @is_traced_by(t) {
      (old self).is_traced_by(t)
        and t.gives(result.overflow, least(t, suspects.overflows))
        and t.gives(result.zero, least(t, suspects.zeros))
    }
  }

  Blame { overflow: @first_of(suspects.overflows), zero: @first_of(suspects.zeros) }
}

// Those that the elements share go first, so that they're kept as one.
fn Compiler.first_of(edit self, ids: [NodeId]) -> NodeId {
  proved require every id in ids { id < @nodes.size }
  claim @extends(old self) and @checks == old @checks and result < @nodes.size
  claim every t: Trace {
    if @is_traced_by(t) {
      (old self).is_traced_by(t) and t.gives(result, least(t, ids))
    }
  }

  in_order = ids.sorted_by(each => @uses_element[each])
  var first = @number(rows.no_blame)
  for done, blame in in_order {
    invariant @extends(old self) and @checks == old @checks and first < @nodes.size
    invariant every t: Trace {
      if @is_traced_by(t) {
        (old self).is_traced_by(t) and t.gives(first, least(t, in_order[..done]))
      }
    }

    first = @emit(:operation(:minimum, first, blame), @ranges[first].joined(@ranges[blame]))
  }

  prove every t: Trace { least(t, in_order) == least(t, ids) } by {
    order_is_ignored(t, in_order, ids)
  }

  first
}

fn Compiler.stages(self, results: [NodeId]) -> Stages {
  claim result.suit(@nodes)

  varying = List.filled_by(@nodes.size, id => NodeId(id)).filter(id => @nodes[id] is not :number(_))
  each_element = varying.filter(id => @uses_element[id])
  shared = varying.filter(id => not @uses_element[id])
  var wanted = Set.of(results)
  for id in each_element { wanted.extend(@nodes[id].operands()) }

  kept = shared.filter(id => wanted.has(id))
  if @formula.element_count() == 1 or kept.size > max_kept {
    return Stages { each_element: varying }
  }

  Stages { shared, kept, each_element }
}
