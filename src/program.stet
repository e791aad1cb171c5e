// Compiles a formula to a flat list of operations on rows.
import ./bounds
import ./expression { Expression, Stat }
import ./formula { Formula, Range }
import ./numbers { Comparison, NumberType, Operator, Rounding, Value }
import ./rows

// Each instruction has a row of its own for its result, and is named by its position.
pub type Register = Size

pub type Instruction =
  | constant(i32)
  | stat(Stat)
  | element
  | combine(rows.Simple, Register, Register)
  | select(condition: Register, yes: Register, no: Register)
  | wrap(Register)
  | divide_by(Register, rows.Divisor, may_be_negative: Bool)
  | divide_small(Register, Register, Rounding)
  | divide_large(Register, Register, Rounding)

pub type Danger = overflow(Operator, Register, Register) | zero_divisor(Register)

// `active` says which lanes reach this operation, and don't pass it on the other side of an `if`.
pub data Check { step: Size, active: Register, danger: Danger }

// The checks are in the order that the game would meet them.
pub data Program {
  number_type: NumberType,
  instructions: List<Instruction>,
  checks: List<Check>,
  damage: Register,
}

pub fn Instruction.operands(self) -> List<Register> {
  match self {
    :constant(_) | :stat(_) | :element => []
    :wrap(a) | :divide_by(a, _, _) => [a]
    :combine(_, a, b) | :divide_small(a, b, _) | :divide_large(a, b, _) => [a, b]
    :select(a, b, c) => [a, b, c]
  }
}

pub fn Check.operands(self) -> List<Register> {
  match @danger {
    :overflow(_, left, right) => [@active, left, right]
    :zero_divisor(divisor) => [@active, divisor]
  }
}

// The program is only right for combinations within the formula's ranges.
pub fn compile(formula: Formula) -> Program {
  var compiler = Compiler { formula }
  everywhere = compiler.emit(:constant(-1))
  for step in formula.steps {
    compiler.steps.push(compiler.expression(step.expression, everywhere))
  }

  Program {
    number_type: formula.number_type,
    instructions: compiler.instructions,
    checks: compiler.checks,
    damage: compiler.steps[formula.steps.size - 1].register,
  }
}

// A register, and the range of the numbers in it, leaving out the lanes that hold rubbish.
type Operand { register: Register, range: Range }

type Compiler {
  formula: read Formula,
  instructions: List<Instruction> = [],
  checks: List<Check> = [],
  steps: List<Operand> = [],
}

fn Compiler.emit(edit self, instruction: Instruction) -> Register {
  if @instructions.find(instruction) is some(same) { return same }
  @instructions.push(instruction)
  @instructions.size - 1
}

fn Compiler.operand(edit self, instruction: Instruction, range: Range) -> Operand {
  is_fixed = range.low == range.high
  register = @emit(if is_fixed { :constant(rows.to_lane(range.low)) } else { instruction })
  Operand { register, range }
}

fn Compiler.expression(edit self, expression: Expression, active: Register) -> Operand {
  match expression {
    :number(value) => @operand(:constant(rows.to_lane(value)), Range { low: value, high: value })
    :stat(stat) => @operand(:stat(stat), @formula.range(stat))
    :element => {
      bonuses = @formula.elements.map(element => element.bonus).sorted()
      @operand(:element, Range { low: bonuses[0], high: bonuses[bonuses.size - 1] })
    }
    :step(index) => @steps[index]
    :operation(operator, first, second) => {
      left = @expression(first, active)
      right = @expression(second, active)
      @operation(operator, left, right, active)
    }
    :choice(comparison, first, second, if_so, if_not) => {
      left = @expression(first, active)
      right = @expression(second, active)
      holds = @compare(comparison, left.register, right.register)
      nowhere = @emit(:constant(0))
      yes = @expression(if_so, @emit(:select(holds, active, nowhere)))
      no = @expression(if_not, @emit(:select(holds, nowhere, active)))
      (low, high) = (min(yes.range.low, no.range.low), max(yes.range.high, no.range.high))
      @operand(:select(holds, yes.register, no.register), Range { low, high })
    }
  }
}

fn Compiler.compare(
  edit self,
  comparison: Comparison,
  left: Register,
  right: Register,
) -> Register {
  match comparison {
    :less => @emit(:combine(:less, left, right))
    :greater => @emit(:combine(:less, right, left))
    :equal => @emit(:combine(:equal, left, right))
    :at_least => @opposite(@compare(:less, left, right))
    :at_most => @opposite(@compare(:greater, left, right))
    :unequal => @opposite(@compare(:equal, left, right))
  }
}

fn Compiler.opposite(edit self, condition: Register) -> Register {
  nowhere = @emit(:constant(0))
  @emit(:combine(:equal, condition, nowhere))
}

fn Compiler.operation(
  edit self,
  operator: Operator,
  left: Operand,
  right: Operand,
  active: Register,
) -> Operand {
  (step, number_type) = (@steps.size, @formula.number_type)
  if operator is :divide(_) and right.range.low <= 0 <= right.range.high {
    @checks.push(Check { step, active, danger: :zero_divisor(right.register) })
  }

  instruction = instruction_for(operator, left, right)
  exact = bounds.of(operator, left.range, right.range)
  if number_type.holds(exact.low) and number_type.holds(exact.high) {
    return @operand(instruction, Range { low: Int(exact.low), high: Int(exact.high) })
  }

  @checks.push(Check { step, active, danger: :overflow(operator, left.register, right.register) })
  unwrapped = @emit(instruction)
  register = if number_type is :int32 | :uint32 { unwrapped } else { @emit(:wrap(unwrapped)) }
  Operand { register, range: Range { low: number_type.low, high: number_type.high } }
}

fn instruction_for(operator: Operator, left: Operand, right: Operand) -> Instruction {
  match operator {
    :add => :combine(:add, left.register, right.register)
    :subtract => :combine(:subtract, left.register, right.register)
    :multiply => :combine(:multiply, left.register, right.register)
    :minimum => :combine(:minimum, left.register, right.register)
    :maximum => :combine(:maximum, left.register, right.register)
    :divide(rounding) => fastest_division(left, right, rounding)
  }
}

fn fastest_division(top: Operand, bottom: Operand, rounding: Rounding) -> Instruction {
  if bottom.range.size() == 1 and bottom.range.low >= 2 {
    divisor = rows.Divisor(bottom.range.low, rounding)
    if divisor.can_divide(top.range.high) {
      return :divide_by(top.register, divisor, top.range.low < 0)
    }
  }

  if is_small(top.range) and is_small(bottom.range) {
    :divide_small(top.register, bottom.register, rounding)
  } else {
    :divide_large(top.register, bottom.register, rounding)
  }
}

fn is_small(range: Range) -> Bool {
  -rows.max_small <= range.low and range.high <= rows.max_small
}
