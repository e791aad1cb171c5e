// What a plan's instructions put in one lane. Nothing here runs. The plan is proved to give the
// right numbers if each instruction keeps to this, and the kernels are checked against it.
import ./blocks { Axis }
import ./numbers { NumberType }
import ./plan { Instruction, Scaled }
import ./rows

// `lanes` has this lane of each instruction's result, and `x`, `y` and `z` are its stats.
pub spec data Execution {
  number_type: NumberType,
  instructions: List<Instruction>,
  lanes: List<i32>,
  x: Int,
  y: Int,
  z: Int,
}

pub spec fn Execution.lane(self, register: Int) -> i32 { @lanes.get(register) else 0 }

pub spec fn Execution.number(self, register: Int) -> Int {
  rows.from_lane(@lane(register), @number_type)
}

pub spec fn Execution.stat(self, axis: Axis) -> Int {
  match axis {
    :x => @x
    :y => @y
    :z => @z
  }
}

// Returns none if the lane is outside the scale's range, since it then gives rubbish.
pub spec fn Execution.scaled(self, scaled: Scaled) -> Int? {
  bits = if scaled.factor is some(factor) {
    @lane(scaled.source) *% @lane(factor)
  } else {
    @lane(scaled.source)
  }

  x = scaled.scale.number_in(bits)
  if scaled.scale.input.has(x) { scaled.scale.answer(x) } else { none }
}

// Says whether `out` is something that the instruction may give.
pub spec fn Execution.may_give(self, instruction: Instruction, out: i32) -> Bool {
  key = rows.order_key(@number_type)
  match instruction {
    :constant(bits) => out == bits
    :stat(axis) => out == i32.wrap(@stat(axis))
    :combine(operation, a, b) => out == operation.of(@lane(a), @lane(b), key)
    :choose(test, a, b, yes, no) => out
      == if test.holds(@lane(a) ^ key, @lane(b) ^ key) { @lane(yes) } else { @lane(no) }
    :scale(scaled) => if @scaled(scaled) is some(answer) { out == i32.wrap(answer) } else { true }
    :wrap(a) => out == i32.wrap(@number_type.wrapped(@lane(a)))
    :divide_by(a, divisor, may_be_negative) => divisor.gives(out, @lane(a), may_be_negative)
    :divide_small(a, b, rounding) => rows.is_small_quotient(out, @lane(a), @lane(b), rounding)
    :reciprocal(a) => out == rows.reciprocal_of(@lane(a))
    :divide_by_guess(a, b, c, rounding) =>
      rows.is_guessed(out, @lane(a), @lane(b), @lane(c), rounding)
    :divide_large(a, b, rounding) =>
      rows.is_large_quotient(out, @lane(a), @lane(b), rounding, @number_type)
    :blame_overflow(operator, a, b, check) =>
      rows.is_blamed(out, check, operator, @lane(a), @lane(b), @number_type)
  }
}

// Says whether it begins with these instructions, and each gave what it should.
pub spec fn Execution.runs(self, instructions: [Instruction]) -> Bool {
  instructions.is_prefix_of(@instructions)
    and every register, instruction in @instructions { @may_give(instruction, @lane(register)) }
}
