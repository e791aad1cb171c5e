// Compiles a formula to a flat list of nodes. The checks for overflows and divisions by zero are
// nodes too, so whatever makes the arithmetic cheaper does the same for them.
import ./bounds
import ./expression { Expression, Stat }
import ./formula { Formula, Range }
import ./numbers { Comparison, NumberType, Operator, Value }
import ./rows { Test }

// A node is named by its position, and only uses the nodes before it.
pub type NodeId = Size

// `overflow` is the number of its check where that operation overflows, and `no_blame` elsewhere.
pub type Node =
  | number(Value)
  | stat(Stat)
  | element
  | operation(Operator, NodeId, NodeId)
  | choice(Test, left: NodeId, right: NodeId, yes: NodeId, no: NodeId)
  | overflow(Operator, NodeId, NodeId, check: i32)

fn Node.operands(self) -> List<NodeId> {
  match self {
    :number(_) | :stat(_) | :element => []
    :operation(_, a, b) | :overflow(_, a, b, _) => [a, b]
    :choice(_, a, b, yes, no) => [a, b, yes, no]
  }
}

pub type Danger = overflow | zero_divisor
pub data Check { step: Size, danger: Danger }

// For each kind of danger, the node that gives the first check that failed, or `no_blame`.
pub data Blame { overflow: NodeId, zero: NodeId }

// The checks are in the order that the game would meet them.
pub data Program {
  number_type: NumberType,
  bonuses: List<Value>,
  nodes: List<Node>,
  checks: List<Check>,
  damage: NodeId,
  blame: Blame,
  stages: Stages,
}

// The `shared` nodes are worked out once for all the elements. Those that the rest use are `kept`.
pub data Stages { shared: List<NodeId> = [], kept: List<NodeId> = [], each_element: List<NodeId> }

// Each may take a whole block's memory, so more than these wouldn't stay in a core's cache.
const max_kept = 8

// The program is only right for combinations within the formula's ranges.
pub fn compile(formula: Formula) -> Program {
  var compiler = Compiler { formula }, suspects = Suspects {}
  for step in formula.steps {
    compiler.steps.push(compiler.expression(step.expression, edit suspects))
  }

  blame = compiler.blame(suspects)
  damage = compiler.steps[formula.steps.size - 1]
  Program {
    number_type: formula.number_type,
    bonuses: formula.elements.map(element => element.bonus),
    nodes: compiler.nodes,
    checks: compiler.checks,
    damage,
    blame,
    stages: compiler.stages([damage, blame.overflow, blame.zero]),
  }
}

// The blame from each check in a formula, or in one side of an `if`.
type Suspects { overflows: List<NodeId> = [], zeros: List<NodeId> = [] }

// `ranges` has the range of each node, leaving out the lanes that hold rubbish.
type Compiler {
  formula: read Formula,
  nodes: List<Node> = [],
  ranges: List<Range> = [],
  uses_element: List<Bool> = [],
  checks: List<Check> = [],
  steps: List<NodeId> = [],
}

fn Compiler.emit(edit self, node: Node, range: Range) -> NodeId {
  simplest: Node = if range.size() == 1 { :number(range.low) } else { node }
  if @nodes.find(simplest) is some(same) { return same }
  @nodes.push(simplest)
  @ranges.push(range)
  @uses_element.push(simplest is :element or simplest.operands().any(other => @uses_element[other]))
  @nodes.size - 1
}

fn Compiler.number(edit self, value: Value) -> NodeId { @emit(:number(value), Range.only(value)) }

fn Compiler.expression(edit self, expression: Expression, edit suspects: Suspects) -> NodeId {
  match expression {
    :number(value) => @number(value)
    :stat(stat) => @emit(:stat(stat), @formula.range(stat))
    :element => {
      bonuses = @formula.elements.map(element => element.bonus).sorted()
      @emit(:element, Range { low: bonuses[0], high: bonuses[bonuses.size - 1] })
    }
    :step(index) => @steps[index]
    :operation(operator, first, second) => {
      left = @expression(first, edit suspects)
      right = @expression(second, edit suspects)
      @operation(operator, left, right, edit suspects)
    }
    :choice(comparison, first, second, if_so, if_not) => {
      left = @expression(first, edit suspects)
      right = @expression(second, edit suspects)
      (yes, blame_if_so) = @side(if_so)
      (no, blame_if_not) = @side(if_not)
      suspects.overflows.push(
        @choice(comparison, left, right, blame_if_so.overflow, blame_if_not.overflow)
      )
      suspects.zeros.push(@choice(comparison, left, right, blame_if_so.zero, blame_if_not.zero))
      @choice(comparison, left, right, yes, no)
    }
  }
}

fn Compiler.side(edit self, expression: Expression) -> (NodeId, Blame) {
  var suspects = Suspects {}
  value = @expression(expression, edit suspects)
  (value, @blame(suspects))
}

fn Compiler.choice(
  edit self,
  comparison: Comparison,
  left: NodeId,
  right: NodeId,
  yes: NodeId,
  no: NodeId,
) -> NodeId {
  if yes == no { return yes }
  node: Node = match comparison {
    :less => :choice(:less, left, right, yes, no)
    :greater => :choice(:less, right, left, yes, no)
    :at_least => :choice(:less, left, right, no, yes)
    :at_most => :choice(:less, right, left, no, yes)
    :equal => :choice(:equal, left, right, yes, no)
    :unequal => :choice(:equal, left, right, no, yes)
  }

  @emit(node, @ranges[yes].joined(@ranges[no]))
}

fn Compiler.operation(
  edit self,
  operator: Operator,
  left: NodeId,
  right: NodeId,
  edit suspects: Suspects,
) -> NodeId {
  if operator is :divide(_) and @ranges[right].low <= 0 <= @ranges[right].high {
    check = @number(@check(:zero_divisor))
    (zero, no_blame) = (@number(0), @number(rows.no_blame))
    suspects.zeros.push(@choice(:equal, right, zero, check, no_blame))
  }

  if bounds.of(operator, @ranges[left], @ranges[right]).within(@formula.number_type)
      is some(range) {
    return @emit(:operation(operator, left, right), range)
  }

  check = @check(:overflow)
  blames = Range { low: check, high: rows.no_blame }
  suspects.overflows.push(@emit(:overflow(operator, left, right, check), blames))
  @emit(:operation(operator, left, right), Range.whole(@formula.number_type))
}

fn Compiler.check(edit self, danger: Danger) -> i32 {
  @checks.push(Check { step: @steps.size, danger })
  i32(@checks.size - 1)
}

fn Compiler.blame(edit self, suspects: Suspects) -> Blame {
  Blame { overflow: @first_of(suspects.overflows), zero: @first_of(suspects.zeros) }
}

// Those that the elements share go first, so that they're kept as one.
fn Compiler.first_of(edit self, blames: [NodeId]) -> NodeId {
  var first = @number(rows.no_blame)
  for blame in blames.sorted_by(each => @uses_element[each]) {
    first = @emit(:operation(:minimum, first, blame), @ranges[first].joined(@ranges[blame]))
  }

  first
}

fn Compiler.stages(self, results: [NodeId]) -> Stages {
  varying = List.filled_by(@nodes.size, id => NodeId(id)).filter(id => @nodes[id] is not :number(_))
  each_element = varying.filter(id => @uses_element[id])
  shared = varying.filter(id => not @uses_element[id])
  var wanted = Set.of(results)
  for id in each_element { wanted.extend(@nodes[id].operands()) }

  kept = shared.filter(id => wanted.has(id))
  if @formula.element_count() == 1 or kept.size > max_kept {
    return Stages { each_element: varying }
  }

  Stages { shared, kept, each_element }
}
