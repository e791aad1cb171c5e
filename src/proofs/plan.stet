// The terms in which a plan's claims are written.
part of plan

spec fn Operand.allows(self, known: Known, number_type: NumberType) -> Bool {
  @range.fits_lanes_of(number_type) and known.meets(@range)
}

spec fn Plan.has_operands(self, t: Trace, node: Node) -> Bool {
  @number_type == t.number_type and match node {
    :number(_) | :stat(_) | :element => true
    :operation(_, a, b) | :overflow(_, a, b, _) => @bounds_hold(t, a) and @bounds_hold(t, b)
    :choice(_, a, b, yes, no) =>
      @bounds_hold(t, a) and @bounds_hold(t, b) and @bounds_hold(t, yes) and @bounds_hold(t, no)
  }
}

spec fn Plan.can_work(self, t: Trace, node: Node, program: Program, block: Block) -> Bool {
  is_in(t, program, block)
    and node.can_be_at(program.nodes.size, t.number_type)
    and (node is not :element or has_element(t, program, block))
    and @has_operands(t, node)
}

// Says whether all that these nodes need from outside their own stage is there.
spec fn Plan.can_add(self, t: Trace, ids: [NodeId], program: Program, block: Block) -> Bool {
  @is_for(program) and is_in(t, program, block) and every id in ids {
    id >= program.nodes.size
      or ((program.nodes[id] is not :element or has_element(t, program, block))
        and every other in 0..id {
          not program.nodes[id].uses(other) or ids.has(other) or @bounds_hold(t, other)
        })
  }
}

// Planning a node only adds instructions.
pub spec fn Plan.extends(self, before: Plan) -> Bool {
  @number_type == before.number_type
    and @operands == before.operands
    and @shared_count == before.shared_count
    and before.instructions.is_prefix_of(@instructions)
}

spec fn Operand.lane(self, e: Execution) -> i32 {
  if @register is some(register) { e.lane(register) } else { i32.wrap(@range.low) }
}

spec fn Operand.number(self, e: Execution) -> Int {
  if @register is some(register) { e.number(register) } else { @range.low }
}

// Says whether its lane isn't rubbish. A scale also has to be exact, so that it can be taken
// further.
spec fn Operand.is_sound(self, e: Execution) -> Bool {
  @range.fits_lanes_of(e.number_type)
    and @range.has(@number(e))
    and if @register is some(register) and e.instructions.get(register) is some(:scale(scaled)) {
      e.scaled(scaled) == @number(e)
    } else {
      true
    }
}

proof fn lane_is_number(e: Execution, operand: Operand) {
  spec key = rows.order_key(e.number_type)
  claim operand.lane(e) == i32.wrap(operand.number(e))
  claim if operand.is_sound(e) { operand.lane(e) ^ key == operand.number(e) + key }
}

spec fn Operand.has(self, e: Execution, number: Int) -> Bool {
  @is_sound(e) and @number(e) == number
}

spec fn Operand.carries(self, e: Execution, known: Known) -> Bool {
  @range.fits_lanes_of(e.number_type)
    and (known.is_rubbish or (@is_sound(e) and known.low <= @number(e) <= known.high))
}

// Says whether the instruction can only give this number, or its low 32 bits.
spec fn gives(e: Execution, instruction: Instruction, number: Int) -> Bool {
  if instruction is :scale(scaled) { return e.scaled(scaled) == number }
  every out: i32 { not e.may_give(instruction, out) or out == i32.wrap(number) }
}

// Says whether the instruction gives one side's lane, and the right one unless its test is rubbish.
spec fn picks(
  e: Execution,
  instruction: Instruction,
  test: Test,
  left: Operand,
  right: Operand,
  yes: Operand,
  no: Operand,
) -> Bool {
  (gives_yes, gives_no) =
    (gives(e, instruction, yes.number(e)), gives(e, instruction, no.number(e)))
  if left.is_sound(e) and right.is_sound(e) {
    if test.holds(left.number(e), right.number(e)) { gives_yes } else { gives_no }
  } else {
    gives_yes or gives_no
  }
}

spec fn can_operate(e: Execution, operator: Operator, left: Operand, right: Operand) -> Bool {
  left.is_sound(e) and right.is_sound(e) and not operator.divides_by_zero(right.number(e))
}

spec fn Plan.carries_operands(self, e: Execution, t: Trace, node: Node) -> Bool {
  @number_type == t.number_type and e.number_type == t.number_type and match node {
    :number(_) | :stat(_) | :element => true
    :operation(_, a, b) | :overflow(_, a, b, _) => @carries(e, t, a) and @carries(e, t, b)
    :choice(_, a, b, yes, no) =>
      @carries(e, t, a) and @carries(e, t, b) and @carries(e, t, yes) and @carries(e, t, no)
  }
}

spec fn Plan.can_add_lanes(
  self,
  e: Execution,
  t: Trace,
  ids: [NodeId],
  program: Program,
  block: Block,
) -> Bool {
  @can_add(t, ids, program, block) and is_lane_of(e, t, block) and every id in ids {
    id >= program.nodes.size or every other in 0..id {
      not program.nodes[id].uses(other) or ids.has(other) or @carries(e, t, other)
    }
  }
}
