// Chooses the instructions that run a program on one block. The stats only vary a little there, so
// bounds settle most of the `if`s, caps and checks, and allow quicker ways to divide.
part proofs/plan

import ./blocks { Axis, Block }
import ./bounds
import ./execution { Execution }
import ./formula { Range }
import ./numbers { NumberType, Operator, Rounding, Value }
import ./program { Node, NodeId, Program, is_rising }
import ./rows { Test }
import ./scale { Scale }
import ./traces { Known, Trace }

// An instruction's result is named by its position.
pub type Register = Size

// A scale of one register, or of the product of two.
pub data Scaled { source: Register, factor: Register?, scale: Scale }

pub type Instruction =
  | constant(i32)
  | stat(Axis)
  | combine(rows.Simple, Register, Register)
  | choose(Test, left: Register, right: Register, yes: Register, no: Register)
  | scale(Scaled)
  | wrap(Register)
  | divide_by(Register, rows.Divisor, may_be_negative: Bool)
  | divide_small(Register, Register, Rounding)
  | reciprocal(Register)
  | divide_by_guess(Register, Register, reciprocal: Register, Rounding)
  | divide_large(Register, Register, Rounding)
  | blame_overflow(Operator, Register, Register, check: i32)

pub inline fn Instruction.each_operand(self, visit: fn(Register)) {
  match self {
    :constant(_) | :stat(_) => {}
    :scale(scaled) => {
      visit(scaled.source)
      if scaled.factor is some(factor) { visit(factor) }
    }
    :wrap(a) | :reciprocal(a) | :divide_by(a, _, _) => visit(a)
    :combine(_, a, b) | :blame_overflow(_, a, b, _) => for operand in [a, b] { visit(operand) }
    :divide_small(a, b, _) | :divide_large(a, b, _) => for operand in [a, b] { visit(operand) }
    :divide_by_guess(a, b, c, _) => for operand in [a, b, c] { visit(operand) }
    :choose(_, a, b, c, d) => for operand in [a, b, c, d] { visit(operand) }
  }
}

pub spec fn Instruction.operands(self) -> [Register] {
  match self {
    :constant(_) | :stat(_) => []
    :scale(scaled) => [scaled.source, scaled.factor else scaled.source]
    :wrap(a) | :reciprocal(a) | :divide_by(a, _, _) => [a]
    :combine(_, a, b) | :blame_overflow(_, a, b, _) => [a, b]
    :divide_small(a, b, _) | :divide_large(a, b, _) => [a, b]
    :divide_by_guess(a, b, c, _) => [a, b, c]
    :choose(_, a, b, c, d) => [a, b, c, d]
  }
}

// What a node comes to in the block, leaving out the lanes that hold rubbish. It has no register if
// that's a single number.
type Operand { range: Range, register: Register? }

fn fixed(value: Value) -> Operand { Operand { range: Range.only(value), register: none } }

// The first `shared_count` instructions are for all the elements, and the rest are for one.
pub type Plan {
  number_type: NumberType,
  operands: List<Operand>,
  pub readonly instructions: List<Instruction> = [],
  shared_count: Size = 0,
}

pub spec fn Plan.is_for(self, program: Program) -> Bool {
  @number_type == program.number_type
    and @operands.size == program.nodes.size
    and every id, node in program.nodes {
      if node is :number(value) { @operands[id] == fixed(value) } else { true }
    }
}

// Says whether the trace is of one of the block's combinations, with any element.
pub spec fn is_in(t: Trace, program: Program, block: Block) -> Bool {
  t.number_type == program.number_type
    and t.follows(program.nodes)
    and block.has_stats_of(t.at)
    and block.fits(t.number_type)
}

pub spec fn has_element(t: Trace, program: Program, block: Block) -> Bool {
  t.bonus == (program.bonuses.get(block.element) else 0)
}

// Says whether the two are about the same combination.
pub spec fn is_lane_of(e: Execution, t: Trace, block: Block) -> Bool {
  e.number_type == t.number_type
    and e.stat(block.axis(:attack)) == t.at.attack
    and e.stat(block.axis(:defense)) == t.at.defense
    and e.stat(block.axis(:level)) == t.at.level
}

pub spec fn Plan.has_shared(self, program: Program, block: Block) -> Bool {
  @is_for(program)
    and (every t: Trace {
      not is_in(t, program, block) or every id in program.stages.shared { @bounds_hold(t, id) }
    })
    and @shared_count <= @instructions.size
    and every t: Trace {
      every e: Execution {
        not (is_in(t, program, block)
            and is_lane_of(e, t, block)
            and e.runs(@instructions[..@shared_count]))
          or every id in program.stages.shared { @carries(e, t, id) }
      }
    }
}

// Says whether a node's range in the block is true of it.
pub spec fn Plan.bounds_hold(self, t: Trace, id: Int) -> Bool {
  @operands.get(id) is some(operand) and operand.allows(t.of(id), t.number_type)
}

pub fn Plan.new(program: Program) -> Plan {
  claim result.is_for(program)

  operands = program.nodes.map(node => fixed(if node is :number(value) { value } else { 0 }))
  Plan { number_type: program.number_type, operands }
}

// Says whether a node's lane has the number that it should.
pub spec fn Plan.carries(self, e: Execution, t: Trace, id: Int) -> Bool {
  @operands.get(id) is some(operand) and operand.carries(e, t.of(id))
}

// Begins a new plan, and returns the registers that have to be kept for the elements.
pub fn Plan.make_shared(edit self, program: Program, block: Block) -> List<Register> {
  claim if (old self).is_for(program) { @has_shared(program, block) }

  @instructions.clear()
  @shared_count = 0
  @add_nodes(program.stages.shared, program, block)
  @shared_count = @instructions.size
  program.stages.kept.filter_map(id => @operands[id].register)
}

// Replaces the last element's instructions with those for this block's.
pub fn Plan.make_for_element(edit self, program: Program, block: Block) {
  claim if (old self).has_shared(program, block) { @has_shared(program, block) }

  // No node is outside its range in the block, however many operations that was carried through.
  claim every t: Trace {
    if (old self).has_shared(program, block)
        and is_in(t, program, block)
        and has_element(t, program, block) {
      every id in 0..program.nodes.size { @bounds_hold(t, id) }
    }
  }

  // Whatever checks, caps and sides of an `if` were left out, each node's lane has the right
  // number.
  claim every t: Trace {
    every e: Execution {
      if (old self).has_shared(program, block)
          and is_in(t, program, block)
          and has_element(t, program, block)
          and is_lane_of(e, t, block)
          and e.runs(@instructions) {
        every id in 0..program.nodes.size { @carries(e, t, id) }
      }
    }
  }

  @instructions.truncate(@shared_count)
  @add_nodes(program.stages.each_element, program, block)
}

fn Plan.add_nodes(edit self, ids: [NodeId], program: Program, block: Block) {
  proved require is_rising(ids)
  claim @number_type == old @number_type and @shared_count == old @shared_count
  claim @operands.size == (old @operands).size
  claim every id, operand in @operands { ids.has(id) or operand == (old @operands)[id] }
  claim every t: Trace {
    if (old self).can_add(t, ids, program, block) {
      every id in ids { @bounds_hold(t, id) }
    }
  }

  claim (old @instructions).is_prefix_of(@instructions)
  claim every t: Trace {
    every e: Execution {
      if (old self).can_add_lanes(e, t, ids, program, block) and e.runs(@instructions) {
        every id in ids { @carries(e, t, id) }
      }
    }
  }

  for done, id in ids {
    invariant @number_type == old @number_type and @shared_count == old @shared_count
    invariant @operands.size == (old @operands).size
    invariant every other, operand in @operands {
      ids.has(other) or operand == (old @operands)[other]
    }

    invariant every t: Trace {
      if (old self).can_add(t, ids, program, block) {
        every i in 0..done { @bounds_hold(t, ids[i]) }
      }
    }

    invariant (old @instructions).is_prefix_of(@instructions)
    invariant every t: Trace {
      every e: Execution {
        if (old self).can_add_lanes(e, t, ids, program, block) and e.runs(@instructions) {
          every i in 0..done { @carries(e, t, ids[i]) }
        }
      }
    }

    @operands[id] = @operand(program.nodes[id], program, block)
  }
}

pub fn Plan.range(self, node: NodeId) -> Range { @operands[node].range }

pub fn Plan.register(edit self, node: NodeId) -> Register {
  claim @extends(old self)
  claim every e: Execution {
    every t: Trace {
      if e.runs(@instructions) and @carries(e, t, node) and not t.of(node).is_rubbish {
        t.of(node).low <= e.number(result) <= t.of(node).high
      }
    }
  }

  @load(@operands[node])
}

fn Plan.load(edit self, operand: Operand) -> Register {
  claim @extends(old self)
  claim every e: Execution {
    if e.runs(@instructions) { e.lane(result) == operand.lane(e) }
  }

  claim if operand.register is some(register) {
    result == register
  } else {
    @instructions.get(result) is some(:constant(_))
  }

  operand.register else @push(:constant(rows.to_lane(operand.range.low)))
}

fn Plan.push(edit self, instruction: Instruction) -> Register {
  claim @extends(old self)
  claim @instructions == old @instructions + [instruction] and result == (old @instructions).size
  claim every e: Execution {
    if e.runs(@instructions) {
      e.instructions[result] == instruction and e.may_give(instruction, e.lane(result))
    }
  }

  @instructions.push(instruction)
  @instructions.size - 1
}

fn Plan.emit(edit self, instruction: Instruction, range: Range) -> Operand {
  claim result.range == range
  claim @extends(old self)
  claim every e: Execution {
    every number in range.low..=range.high {
      if e.runs(@instructions)
          and range.fits_lanes_of(e.number_type)
          and gives(e, instruction, number) {
        result.has(e, number)
      }
    }
  }

  claim every e: Execution {
    if e.runs(@instructions) and result.register is some(register) {
      e.instructions.get(register) == instruction and e.may_give(instruction, e.lane(register))
    }
  }

  claim (result.register is none) == (range.low == range.high)

  if range.size() == 1 { return fixed(range.low) }
  Operand { range, register: @push(instruction) }
}

fn Plan.operand(edit self, node: Node, program: Program, block: Block) -> Operand {
  claim every t: Trace {
    if (old self).can_work(t, node, program, block) { result.allows(t.work(node), @number_type) }
  }

  claim @extends(old self)
  claim every t: Trace {
    every e: Execution {
      if e.runs(@instructions)
          and (old self).carries_operands(e, t, node)
          and (old self).can_work(t, node, program, block)
          and is_lane_of(e, t, block) {
        result.carries(e, t.work(node))
      }
    }
  }

  match node {
    :number(value) => fixed(value)
    :element => fixed(program.bonuses[block.element])
    :stat(stat) => @emit(:stat(block.axis(stat)), block.span(block.axis(stat)).values())
    :operation(operator, a, b) => @operation(operator, a, b)
    :choice(test, a, b, yes, no) => @choice(test, a, b, yes, no)
    :overflow(operator, a, b, check) => {
      if bounds.if_it_fits(operator, @range(a), @range(b), @number_type) is not none {
        return fixed(rows.no_blame)
      }

      instruction = Instruction.blame_overflow(operator, @register(a), @register(b), check)
      @emit(instruction, Range { low: check, high: rows.no_blame })
    }
  }
}

fn Plan.choice(
  edit self,
  test: Test,
  a: NodeId,
  b: NodeId,
  if_so: NodeId,
  if_not: NodeId,
) -> Operand {
  spec node = Node.choice(test, a, b, if_so, if_not)
  claim every t: Trace {
    if (old self).has_operands(t, node) { result.allows(t.work(node), @number_type) }
  }

  claim @extends(old self)
  claim every t: Trace {
    every e: Execution {
      if e.runs(@instructions) and (old self).carries_operands(e, t, node) {
        result.carries(e, t.work(node))
      }
    }
  }

  (left, right, yes, no) = (@operands[a], @operands[b], @operands[if_so], @operands[if_not])
  if outcome(test, left.range, right.range) is some(holds) {
    return if holds { yes } else { no }
  }

  instruction = Instruction.choose(test, @load(left), @load(right), @load(yes), @load(no))
  prove every e: Execution {
    if e.runs(@instructions) { picks(e, instruction, test, left, right, yes, no) }
  } by {
    lane_is_number(e, left)
    lane_is_number(e, right)
  }

  @emit(instruction, yes.range.joined(no.range))
}

// Returns none unless the test comes out the same for all of these numbers.
fn outcome(test: Test, left: Range, right: Range) -> Bool? {
  claim if result is some(holds) {
    every a in left.low..=left.high {
      every b in right.low..=right.high { test.holds(a, b) == holds }
    }
  }

  match test {
    :less if left.high < right.low => true
    :less if left.low >= right.high => false
    :equal if left.high < right.low or right.high < left.low => false
    :equal if left.size() == 1 and right.size() == 1 => true
    else => none
  }
}

fn Plan.operation(edit self, operator: Operator, a: NodeId, b: NodeId) -> Operand {
  spec node = Node.operation(operator, a, b)
  claim every t: Trace {
    if (old self).has_operands(t, node) { result.allows(t.work(node), @number_type) }
  }

  claim @extends(old self)
  claim every t: Trace {
    every e: Execution {
      if e.runs(@instructions) and (old self).carries_operands(e, t, node) {
        result.carries(e, t.work(node))
      }
    }
  }

  (left, right) = (@operands[a], @operands[b])
  if operator is :minimum | :maximum {
    if left.range.high <= right.range.low {
      return if operator is :minimum { left } else { right }
    }

    if right.range.high <= left.range.low {
      return if operator is :minimum { right } else { left }
    }

    return @unwrapped(operator, left, right, bounds.extreme(operator, left.range, right.range))
  }

  if bounds.if_it_fits(operator, left.range, right.range, @number_type) is some(range) {
    return @unwrapped(operator, left, right, range)
  }

  var instruction = @instruction_for(operator, left, right)
  if @number_type is not :int32 | :uint32 { instruction = :wrap(@push(instruction)) }
  @emit(instruction, Range.whole(@number_type))
}

// The exact answer is always in `range`.
fn Plan.unwrapped(
  edit self,
  operator: Operator,
  left: Operand,
  right: Operand,
  range: Range,
) -> Operand {
  claim result.range == range
  claim @extends(old self)
  claim every e: Execution {
    answer = operator.answer(left.number(e), right.number(e))
    if e.runs(@instructions)
        and can_operate(e, operator, left, right)
        and range.fits_lanes_of(e.number_type)
        and range.has(answer) {
      result.has(e, answer)
    }
  }

  if range.size() == 1 { return fixed(range.low) }
  scaled = if right.register is none {
    @scale_further(left, operator, right.range.low)
  } else if left.register is none and operator is :add | :multiply | :minimum | :maximum {
    @scale_further(right, operator, left.range.low)
  } else {
    none
  }

  @emit(
    if scaled is some(it) { :scale(it) } else { @instruction_for(operator, left, right) },
    range,
  )
}

// Joins the operation to the operand's own scale if it can, and otherwise begins a new one.
fn Plan.scale_further(edit self, operand: Operand, operator: Operator, number: Value) -> Scaled? {
  claim @extends(old self)
  claim every e: Execution {
    if result is some(scaled) and e.runs(@instructions) and operand.is_sound(e) {
      e.scaled(scaled) == operator.answer(operand.number(e), number)
    }
  }

  source = try operand.register
  so_far = @as_scaled(operand)
  if so_far.scale.then(operator, number) is some(scale) { return Scaled { ..so_far, scale } }

  Scaled { source, factor: none, scale: try Scale(operand.range).then(operator, number) }
}

pub fn Plan.scaled(edit self, node: NodeId) -> Scaled {
  claim @extends(old self)
  claim every e: Execution {
    every t: Trace {
      if e.runs(@instructions) and @carries(e, t, node) and t.of(node).is_exact() {
        e.scaled(result) == t.of(node).low
      }
    }
  }

  @as_scaled(@operands[node])
}

fn Plan.as_scaled(edit self, operand: Operand) -> Scaled {
  claim @extends(old self)
  claim every e: Execution {
    if e.runs(@instructions) and operand.is_sound(e) { e.scaled(result) == operand.number(e) }
  }

  register = @load(operand)
  unscaled = Scaled { source: register, factor: none, scale: Scale(operand.range) }

  // A shared result is kept, but what it was made from isn't.
  if register < @shared_count { return unscaled }
  match @instructions[register] {
    :scale(scaled) => scaled
    :combine(:multiply, a, b) => Scaled { ..unscaled, source: a, factor: b }
    else => unscaled
  }
}

fn Plan.instruction_for(
  edit self,
  operator: Operator,
  left: Operand,
  right: Operand,
) -> Instruction {
  claim @extends(old self)
  claim result is not :scale(_)
  claim every e: Execution {
    if e.runs(@instructions) and can_operate(e, operator, left, right) {
      gives(e, result, operator.answer(left.number(e), right.number(e)))
    }
  }

  match operator {
    :add => :combine(:add, @load(left), @load(right))
    :subtract => :combine(:subtract, @load(left), @load(right))
    :multiply => :combine(:multiply, @load(left), @load(right))
    :minimum => :combine(:minimum, @load(left), @load(right))
    :maximum => :combine(:maximum, @load(left), @load(right))
    :divide(rounding) => @fastest_division(left, right, rounding)
  }
}

fn Plan.fastest_division(
  edit self,
  top: Operand,
  bottom: Operand,
  rounding: Rounding,
) -> Instruction {
  claim @extends(old self)
  claim result is not :scale(_)
  claim every e: Execution {
    if e.runs(@instructions) and can_operate(e, :divide(rounding), top, bottom) {
      gives(e, result, numbers.quotient(top.number(e), bottom.number(e), rounding))
    }
  }

  if bottom.range.size() == 1 and bottom.range.low >= 2 {
    divisor = rows.Divisor(bottom.range.low, rounding)
    if divisor.can_divide(top.range.high) {
      return :divide_by(@load(top), divisor, top.range.low < 0)
    }
  }

  if is_small(top.range) and is_small(bottom.range) {
    :divide_small(@load(top), @load(bottom), rounding)
  } else if rows.can_guess(top.range, bottom.range) {
    divisor = @load(bottom)
    :divide_by_guess(@load(top), divisor, @push(:reciprocal(divisor)), rounding)
  } else {
    :divide_large(@load(top), @load(bottom), rounding)
  }
}

fn is_small(range: Range) -> Bool {
  -rows.max_small <= range.low and range.high <= rows.max_small
}
