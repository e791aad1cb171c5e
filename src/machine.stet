// Runs a program on a block, a sheet at a time.
part proofs/machine

import cpu/simd512
import ./blocks { Block, lane_count, row_size }
import ./execution { Execution }
import ./expression { Stat }
import ./formula { Combination, Formula, Range }
import ./layout { Layout, Place }
import ./numbers { NumberType, Value }
import ./plain
import ./plan { Instruction, Plan, Register, Scaled }
import ./program { Program, is_in_step }
import ./rows
import ./scale { Scale }
import ./traces { Trace }

pub type Machine {
  number_type: NumberType,
  plan: Plan,
  layout: Layout = Layout(),
  memory: List<i32> = [],
  z: Size = 0,
  pub readonly may_go_wrong: Bool = false,
  results: Results = Results {},
}

// The damage's last scale is left until it's asked for, when it can go straight to where it's
// wanted.
type Results {
  damage: Scaled = Scaled { source: 0, factor: none, scale: Scale(Range.only(0)) },
  overflow: Register = 0,
  zero: Register = 0,
}

pub spec fn Machine.is_for(self, program: Program) -> Bool { @plan.is_for(program) }

pub spec fn Machine.has_shared(self, program: Program, block: Block) -> Bool {
  @plan.has_shared(program, block)
}

pub spec fn Machine.is_planned_for(self, program: Program, block: Block) -> Bool {
  @has_shared(program, block) and every t: Trace {
    if plan.is_in(t, program, block) and plan.has_element(t, program, block) {
      @has_bounds(t, program) and every e: Execution {
        not (plan.is_lane_of(e, t, block) and e.runs(@plan.instructions))
          or @has_results(e, t, program)
      }
    } else {
      true
    }
  }
}

pub fn Machine.new(program: Program) -> Machine {
  claim result.is_for(program)

  Machine { number_type: program.number_type, plan: Plan(program) }
}

// Works out what doesn't depend on the element, for all the blocks with these stats.
pub fn Machine.share(edit self, program: Program, block: Block) {
  claim if (old self).is_for(program) { @has_shared(program, block) }

  kept = @plan.make_shared(program, block)
  @layout.make_shared(@plan.instructions, kept, block)
  @memory.grow_to(@layout.memory_size, 0)
  @perform(block, 0, each_sheet: false)
  for z in 0..=block.z.size { @perform(block, z, each_sheet: true) }
}

// Gets ready for one of those blocks, and works out whatever is the same in each of its sheets.
pub fn Machine.start(edit self, program: Program, block: Block) {
  claim if (old self).has_shared(program, block) { @is_planned_for(program, block) }

  @plan.make_for_element(program, block)
  first_check = min(@plan.range(program.blame.overflow).low, @plan.range(program.blame.zero).low)
  @may_go_wrong = first_check != rows.no_blame
  @results = Results {
    damage: @plan.scaled(program.damage),
    overflow: @plan.register(program.blame.overflow),
    zero: @plan.register(program.blame.zero),
  }

  Scaled { source, factor, .. } = @results.damage
  @layout.make_for_element(
    @plan.instructions,
    [source, factor else source, @results.overflow, @results.zero],
    block,
  )
  @memory.grow_to(@layout.memory_size, 0)
  @perform(block, 0, each_sheet: false)
}

// Works out the damage and the blame in sheet `z`.
pub inline fn Machine.run(edit self, block: Block, z: Size) {
  @z = z
  if not @layout.each_sheet.is_empty() { @perform(block, z, each_sheet: true) }
}

// Returns the least that the block's damage could be, if none of its combinations can go wrong, and
// 16 bits can hold how far each is above that.
pub fn Machine.narrow_base(self, program: Program) -> Value? {
  damage = @plan.range(program.damage)
  if not @may_go_wrong and damage.size() <= 1 << 16 { damage.low } else { none }
}

// A block only goes unchecked if none of its combinations overflows or divides by zero, and is only
// compared in 16 bits if each damage fits them.
pub proof fn quick_blocks_are_safe(
  machine: Machine,
  formula: Formula,
  program: Program,
  block: Block,
  at: Combination,
) {
  require program.is_compiled_from(formula), machine.is_planned_for(program, block)
  require block.fits(formula.number_type),
    block.has_stats_of(at),
    at.element == block.element,
    formula.has(at)

  claim if plain.work(formula, at) returns working {
    (machine.may_go_wrong or (working.overflows.is_empty() and not working.divided_by_zero))
      and if machine.narrow_base(program) is some(base) and working.damage() is some(damage) {
        0 <= damage - base < 1 << 16
      } else {
        true
      }
  }

  is_traced(formula, program, block, at)
}

// If each instruction does what it should in a combination's lane, the damage is the plain
// version's. The first overflow is blamed on its own step, and so is a division by zero.
pub proof fn matches_plain(
  machine: Machine,
  formula: Formula,
  program: Program,
  block: Block,
  at: Combination,
  e: Execution,
) {
  require program.is_compiled_from(formula), machine.is_planned_for(program, block)
  require block.fits(formula.number_type),
    block.has_stats_of(at),
    at.element == block.element,
    formula.has(at)
  require e.runs(machine.plan.instructions), e.number_type == formula.number_type
  require every stat: Stat { e.stat(block.axis(stat)) == at.get(stat) }

  spec (overflow, zero) = (e.lane(machine.results.overflow), e.lane(machine.results.zero))
  claim if plain.work(formula, at) returns working {
    if working.damage() is some(damage) { e.scaled(machine.results.damage) == damage }
  }

  claim if plain.work(formula, at) returns working {
    if working.overflows.first() is some(first) {
      overflow < zero and is_in_step(program.checks, overflow, first.step)
    } else {
      overflow == rows.no_blame or overflow > zero
    }
  }

  claim if plain.work(formula, at) returns working {
    if working.divided_by_zero {
      is_in_step(program.checks, zero, working.values.size)
    } else {
      zero == rows.no_blame
    }
  }

  is_traced(formula, program, block, at)
  prove e.stat(block.axis(:attack)) == at.get(:attack)
  prove e.stat(block.axis(:defense)) == at.get(:defense)
  prove e.stat(block.axis(:level)) == at.get(:level)
}

// Writes how far each damage is above the `narrow_base`.
pub fn Machine.narrow_damage(self, edit out: [u16], base: Value) {
  @results.damage.scale.apply_narrow(
    edit out,
    @lanes(@results.damage.source),
    @damage_factors(),
    base,
  )
}

pub fn Machine.has_same_damage_in_each_sheet(self) -> Bool {
  Scaled { source, factor, .. } = @results.damage
  not (@layout.places[source].varies_along_z or @layout.places[factor else source].varies_along_z)
}

// A lane that has divided by zero gets rubbish.
pub fn Machine.damage(self, edit out: [i32]) {
  @results.damage.scale.apply(edit out, @lanes(@results.damage.source), @damage_factors())
}

fn Machine.damage_factors(self) -> [i32]? { @lanes(try @results.damage.factor) }

// For each lane, the first check for an overflow that it failed. This may be a single row.
pub fn Machine.overflow(self) -> [i32] { @lanes(@results.overflow) }

// For each lane, the first check for a division by zero that it failed.
pub fn Machine.zero(self) -> [i32] { @lanes(@results.zero) }

fn Machine.lanes(self, register: Register) -> [i32] {
  place = @layout.places[register]
  @memory[place.start_for(@z)..][..place.size]
}

simd fn Machine.perform(edit self, block: Block, z: Size, each_sheet: Bool) {
  simd512.enable()
  registers = if each_sheet { @layout.each_sheet[..] } else { @layout.once[..] }
  for register in reverse registers {
    (start, size) = (@layout.places[register].start_for(z), @layout.places[register].size)
    @memory.edit_split(start, (before, edit rest) => rest.edit_split(size, (edit out, after) => {
      inputs = Inputs { before, after, end: start + size, places: @layout.places, z }
      execute(edit out, inputs, @plan.instructions[register], block, z, @number_type)
    }))
  }
}

// The memory on both sides of an instruction's own place, which ends at `end`.
type Inputs { before: [i32], after: [i32], end: Size, places: [Place], z: Size }

inline fn Inputs.get(self, register: Register) -> [i32] {
  claim result == @lanes(register)

  (start, size) = (@places[register].start_for(@z), @places[register].size)
  if start < @end { @before[start..][..size] } else { @after[start - @end..][..size] }
}

inline fn execute(
  edit out: [i32],
  inputs: Inputs,
  instruction: Instruction,
  block: Block,
  z: Size,
  number_type: NumberType,
) {
  // Each instruction does what the plan's proof supposes, if its inputs are its operands' results.
  // The two float divisions are left to their tested claims.
  claim every k in 0..lane_count(out.size) {
    every e: Execution {
      if instruction is not :divide_small(_, _, _) | :divide_large(_, _, _)
          and has_shape(instruction, out.size, block)
          and e.number_type == number_type
          and inputs.are_from(e, instruction, k)
          and is_at(e, block, k, z) {
        e.may_give(instruction, out[k])
      }
    }
  }

  key = rows.order_key(number_type)
  match instruction {
    :constant(lane) => rows.fill(edit out, lane)
    :stat(:x) => for x in 0..row_size { out[x] = rows.to_lane(block.x.value(x)) }
    :stat(:y) => for y in 0..=block.y.size {
      rows.fill(edit blocks.row(edit out, y), rows.to_lane(block.y.value(y)))
    }
    :stat(:z) => rows.fill(edit out, rows.to_lane(block.z.value(z)))
    :combine(operation, a, b) =>
      rows.combine(edit out, operation, inputs.get(a), inputs.get(b), key)
    :choose(test, a, b, yes, no) => rows.choose(
      edit out,
      test,
      inputs.get(a),
      inputs.get(b),
      inputs.get(yes),
      inputs.get(no),
      key,
    )
    :scale(Scaled { source, factor: none, scale }) =>
      scale.apply(edit out, inputs.get(source), none)
    :scale(Scaled { source, factor: some(factor), scale }) =>
      scale.apply(edit out, inputs.get(source), inputs.get(factor))
    :wrap(a) => rows.wrap(edit out, inputs.get(a), number_type)
    :divide_by(a, divisor, may_be_negative) =>
      rows.divide_by(edit out, inputs.get(a), divisor, may_be_negative)
    :divide_small(a, b, rounding) =>
      rows.divide_small(edit out, inputs.get(a), inputs.get(b), rounding)
    :reciprocal(a) => rows.reciprocal(edit out, inputs.get(a))
    :divide_by_guess(a, b, c, rounding) =>
      rows.divide_by_guess(edit out, inputs.get(a), inputs.get(b), inputs.get(c), rounding)
    :divide_large(a, b, rounding) =>
      rows.divide_large(edit out, inputs.get(a), inputs.get(b), rounding, number_type)
    :blame_overflow(operator, a, b, check) =>
      rows.blame_overflow(edit out, check, operator, inputs.get(a), inputs.get(b), number_type)
  }
}
