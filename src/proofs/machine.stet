// The terms in which a machine's claims are written.
part of machine

spec fn Machine.has_bounds(self, t: Trace, program: Program) -> Bool {
  (overflow, zero) = (t.of(program.blame.overflow), t.of(program.blame.zero))
  @plan.bounds_hold(t, program.damage)
    and (@may_go_wrong
      or ((overflow.is_rubbish or overflow.high >= rows.no_blame)
        and (zero.is_rubbish or zero.high >= rows.no_blame)))
}

spec fn Machine.has_results(self, e: Execution, t: Trace, program: Program) -> Bool {
  damage = t.of(program.damage)
  (not damage.is_exact() or e.scaled(@results.damage) == damage.low)
    and t.of(program.blame.overflow).may_be(e.number(@results.overflow))
    and t.of(program.blame.zero).may_be(e.number(@results.zero))
}

proof fn is_traced(formula: Formula, program: Program, block: Block, at: Combination) {
  require program.is_compiled_from(formula), block.fits(formula.number_type)
  require block.has_stats_of(at), at.element == block.element, formula.has(at)

  spec t = traces.of(formula, at, program.nodes, program.nodes.size)
  claim t.is_for(formula) and plan.is_in(t, program, block) and plan.has_element(t, program, block)

  traces.exists(formula, at, program.nodes, program.nodes.size)
}

spec fn Inputs.lanes(self, register: Register) -> [i32] {
  place = @places.get(register) else return []
  start = (place.start else 0) + @z * place.stride
  (side, from) = if start < @end { (@before, start) } else { (@after, start - @end) }
  if from + place.size <= side.size { side[from..from + place.size] } else { [] }
}

spec fn Inputs.are_from(self, e: Execution, instruction: Instruction, k: Int) -> Bool {
  every register in instruction.operands() { e.lane(register) == blocks.lane(@lanes(register), k) }
}

// Says whether the execution has the stats of lane k in sheet z.
spec fn is_at(e: Execution, block: Block, k: Int, z: Int) -> Bool {
  e.x == block.x.value_at(k % row_size)
    and e.y == block.y.value_at(k / row_size)
    and e.z == block.z.value_at(z)
}

spec fn has_shape(instruction: Instruction, size: Int, block: Block) -> Bool {
  match instruction {
    :stat(:x) => size == row_size
    :stat(:y) => size == (block.y.size + 1) * row_size
    else => true
  }
}
