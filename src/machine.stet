// Runs a program for many combinations side by side, while one stat, the swept one, goes through
// its range. Whatever doesn't depend on that stat is worked out only once.
import ./expression { Stat }
import ./formula { Combination, Formula }
import ./numbers { Value }
import ./program { Program, Register }
import ./rows

// Some of a program's instructions and checks, by their positions.
type Work { instructions: List<Register> = [], checks: List<Size> = [] }

// A program, divided for sweeping one stat.
pub type Plan {
  pub readonly program: Program,
  pub readonly swept: Stat,
  once: Work,
  each_time: Work,
}

pub fn Plan.new(program: Program, swept: Stat) -> Plan {
  var varies = List<Bool>()
  for instruction in program.instructions {
    varies.push(instruction == :stat(swept) or instruction.operands().any(other => varies[other]))
  }

  var plan = Plan { program, swept, once: Work {}, each_time: Work {} }
  var is_needed = List.filled(program.instructions.size, false)
  is_needed[program.damage] = true
  for index, check in program.checks {
    for register in check.operands() { is_needed[register] = true }
    edit work = if check.operands().any(other => varies[other]) {
      plan.each_time
    } else {
      plan.once
    }

    work.checks.push(index)
  }

  for register, instruction in reverse program.instructions {
    if not is_needed[register] { continue }
    for other in instruction.operands() { is_needed[other] = true }
    edit work = if varies[register] { plan.each_time } else { plan.once }
    work.instructions.insert(0, register)
  }

  plan
}

// For each lane, the first check of each kind that it failed.
pub data Blame { overflow: List<i32>, zero: List<i32> }

pub type Machine {
  plan: read Plan,
  formula: read Formula,
  lanes: [Combination],
  registers: List<i32>,
  fixed_blame: Blame,
  pub readonly blame: Blame,
}

// The swept stat of each combination in `lanes` is ignored.
pub fn Machine.new(plan: Plan, formula: Formula, lanes: [Combination]) -> Machine {
  clean = List.filled(lanes.size, rows.no_blame)
  blame = Blame { overflow: clean, zero: clean }
  registers = List.filled(plan.program.instructions.size * lanes.size, i32(0))
  var machine = Machine { plan, formula, lanes, registers, fixed_blame: blame, blame }
  machine.perform(plan.once, formula.range(plan.swept).low)
  machine.fixed_blame = machine.blame
  machine
}

// Works out every lane's damage and blame, with the swept stat at this value.
pub fn Machine.run(edit self, value: Value) {
  if not @plan.each_time.checks.is_empty() {
    @blame.overflow.copy_from(@fixed_blame.overflow)
    @blame.zero.copy_from(@fixed_blame.zero)
  }

  @perform(@plan.each_time, value)
}

// A lane that has divided by zero holds rubbish.
pub fn Machine.damage(self) -> [i32] { row(@registers, @plan.program.damage, @lanes.size) }

fn row(registers: [i32], register: Register, width: Size) -> [i32] {
  registers[register * width..(register + 1) * width]
}

fn Machine.perform(edit self, work: Work, value: Value) {
  (width, number_type) = (@lanes.size, @plan.program.number_type)
  for register in work.instructions {
    start = register * width
    execute(
      edit @registers[start..start + width],
      @registers[..start],
      @plan,
      register,
      value,
      @formula,
      @lanes,
    )
  }

  for index in work.checks {
    check = @plan.program.checks[index]
    active = row(@registers, check.active, width)
    match check.danger {
      :overflow(operator, a, b) => {
        (left, right) = (row(@registers, a, width), row(@registers, b, width))
        rows.blame_overflow(
          edit @blame.overflow,
          i32(index),
          active,
          operator,
          left,
          right,
          number_type,
        )
      }
      :zero_divisor(divisor) =>
        rows.blame_zero(edit @blame.zero, i32(index), active, row(@registers, divisor, width))
    }
  }
}

// An instruction only reads the registers before its own, which are in `earlier`.
inline fn execute(
  edit out: [i32],
  earlier: [i32],
  plan: Plan,
  register: Register,
  value: Value,
  formula: Formula,
  lanes: [Combination],
) {
  (width, key) = (out.size, rows.order_key(formula.number_type))
  match plan.program.instructions[register] {
    :constant(lane) => out.fill(lane)
    :stat(stat) if stat == plan.swept => out.fill(rows.to_lane(value))
    :stat(stat) => for k, at in lanes { out[k] = rows.to_lane(at.get(stat)) }
    :element => for k, at in lanes { out[k] = rows.to_lane(formula.elements[at.element].bonus) }
    :combine(operation, a, b) =>
      rows.combine(edit out, operation, row(earlier, a, width), row(earlier, b, width), key)
    :select(a, b, c) =>
      rows.select(edit out, row(earlier, a, width), row(earlier, b, width), row(earlier, c, width))
    :wrap(a) => rows.wrap(edit out, row(earlier, a, width), formula.number_type)
    :divide_by(a, divisor, may_be_negative) =>
      rows.divide_by(edit out, row(earlier, a, width), divisor, may_be_negative)
    :divide_small(a, b, rounding) =>
      rows.divide_small(edit out, row(earlier, a, width), row(earlier, b, width), rounding)
    :divide_large(a, b, rounding) =>
      rows.divide_large(edit out, row(earlier, a, width), row(earlier, b, width), rounding, key)
  }
}
