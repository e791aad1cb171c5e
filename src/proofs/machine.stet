// The terms in which a machine's claims are written.
part of machine

spec fn Machine.has_bounds(self, t: Trace, program: Program) -> Bool {
  (overflow, zero) = (t.of(program.blame.overflow), t.of(program.blame.zero))
  @plan.bounds_hold(t, program.damage)
    and (@may_go_wrong
      or ((overflow.is_rubbish or overflow.high >= rows.no_blame)
        and (zero.is_rubbish or zero.high >= rows.no_blame)))
}

spec fn Machine.has_results(self, e: Execution, t: Trace, program: Program) -> Bool {
  damage = t.of(program.damage)
  (not damage.is_exact() or e.scaled(@results.damage) == damage.low)
    and t.of(program.blame.overflow).may_be(e.number(@results.overflow))
    and t.of(program.blame.zero).may_be(e.number(@results.zero))
}

proof fn is_traced(formula: Formula, program: Program, block: Block, at: Combination) {
  require program.is_compiled_from(formula), block.fits(formula.number_type)
  require block.has_stats_of(at), at.element == block.element, formula.has(at)

  spec t = traces.of(formula, at, program.nodes, program.nodes.size)
  claim t.is_for(formula) and plan.is_in(t, program, block) and plan.has_element(t, program, block)

  traces.exists(formula, at, program.nodes, program.nodes.size)
}
