// The terms in which a plan's claims are written.
part of plan

spec fn Operand.allows(self, known: Known, number_type: NumberType) -> Bool {
  @range.fits_lanes_of(number_type) and known.meets(@range)
}

spec fn Plan.has_operands(self, t: Trace, node: Node) -> Bool {
  @number_type == t.number_type and match node {
    :number(_) | :stat(_) | :element => true
    :operation(_, a, b) | :overflow(_, a, b, _) => @bounds_hold(t, a) and @bounds_hold(t, b)
    :choice(_, a, b, yes, no) =>
      @bounds_hold(t, a) and @bounds_hold(t, b) and @bounds_hold(t, yes) and @bounds_hold(t, no)
  }
}

spec fn Plan.can_work(self, t: Trace, node: Node, program: Program, block: Block) -> Bool {
  is_in(t, program, block)
    and node.can_be_at(program.nodes.size, t.number_type)
    and (node is not :element or has_element(t, program, block))
    and @has_operands(t, node)
}

// Says whether all that these nodes need from outside their own stage is there.
spec fn Plan.can_add(self, t: Trace, ids: [NodeId], program: Program, block: Block) -> Bool {
  @is_for(program) and is_in(t, program, block) and every id in ids {
    id >= program.nodes.size
      or ((program.nodes[id] is not :element or has_element(t, program, block))
        and every other in 0..id {
          not program.nodes[id].uses(other) or ids.has(other) or @bounds_hold(t, other)
        })
  }
}
