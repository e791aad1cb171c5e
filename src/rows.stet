// The SIMD arithmetic. A row has one number for each of many combinations, and each function here
// does one operation for a whole row.
//
// A lane holds the low 32 bits of its number, so a large uint32 looks negative. A lane that has
// divided by zero, or is on the side of an `if` that it doesn't take, holds rubbish. That's why
// nothing here may panic, whatever is in a lane.
import cpu/simd512
import ./numbers { NumberType, Operator, Rounding, Value }

pub fn to_lane(value: Value) -> i32 { i32.wrap(value) }

pub fn from_lane(lane: i32, number_type: NumberType) -> Value {
  if number_type is :uint32 { Int(u32.wrap(lane)) } else { Int(lane) }
}

// Lanes compare as their numbers do, once they've been XORed with this.
pub fn order_key(number_type: NumberType) -> i32 {
  if number_type is :uint32 { i32.min_value() } else { 0 }
}

inline fn to_float(lane: i32, key: i32) -> F64 { F64(lane ^ key) - F64(key) }

inline fn each_lane(edit out: [i32], left: [i32], right: [i32], operation: fn(i32, i32) -> i32) {
  require left.size == out.size, right.size == out.size

  for k in 0..out.size { out[k] = operation(left[k], right[k]) }
}

// `less` and `equal` give -1 for true, and 0 for false.
pub type Simple = add | subtract | multiply | minimum | maximum | less | equal

pub simd fn combine(edit out: [i32], operation: Simple, left: [i32], right: [i32], key: i32) {
  require left.size == out.size, right.size == out.size

  simd512.enable()
  match operation {
    :add => each_lane(edit out, left, right, (a, b) => a +% b)
    :subtract => each_lane(edit out, left, right, (a, b) => a -% b)
    :multiply => each_lane(edit out, left, right, (a, b) => a *% b)
    :minimum => each_lane(edit out, left, right, (a, b) => min(a ^ key, b ^ key) ^ key)
    :maximum => each_lane(edit out, left, right, (a, b) => max(a ^ key, b ^ key) ^ key)
    :less => each_lane(edit out, left, right, (a, b) => if (a ^ key) < (b ^ key) { -1 } else { 0 })
    :equal => each_lane(edit out, left, right, (a, b) => if a == b { -1 } else { 0 })
  }
}

pub simd fn select(edit out: [i32], condition: [i32], yes: [i32], no: [i32]) {
  require condition.size == out.size, yes.size == out.size, no.size == out.size

  simd512.enable()
  for k in 0..out.size { out[k] = (yes[k] & condition[k]) | (no[k] & ~condition[k]) }
}

pub simd fn wrap(edit out: [i32], row: [i32], number_type: NumberType) {
  require row.size == out.size

  simd512.enable()
  (low, mask) = (to_lane(number_type.low), i32.wrap(number_type.high - number_type.low))
  for k in 0..out.size { out[k] = ((row[k] -% low) & mask) +% low }
}

// A float division rounds to the right whole number if its operands have a few bits to spare,
// since the true quotient is then further from any other answer than the float's error.
pub const max_small = 1 << 22

// Neither number may be further from 0 than `max_small`.
pub simd fn divide_small(edit out: [i32], top: [i32], bottom: [i32], rounding: Rounding) {
  require top.size == out.size, bottom.size == out.size

  simd512.enable()
  match rounding {
    :toward_zero => each_lane(edit out, top, bottom, (a, b) => small_lane(F32(a) / F32(b)))
    :down => each_lane(edit out, top, bottom, (a, b) => small_lane((F32(a) / F32(b)).floor()))
    :up => each_lane(edit out, top, bottom, (a, b) => small_lane((F32(a) / F32(b)).ceil()))
    :nearest => each_lane(edit out, top, bottom, (a, b) => small_lane((F32(a) / F32(b)).round()))
  }
}

// Only rubbish is ever clamped.
inline fn small_lane(quotient: F32) -> i32 { i32(quotient.to_int_clamped(-max_small, max_small)) }

pub simd fn divide_large(edit out: [i32], top: [i32], bottom: [i32], rounding: Rounding, key: i32) {
  require top.size == out.size, bottom.size == out.size

  simd512.enable()
  match rounding {
    :toward_zero => each_quotient(edit out, top, bottom, key, x => x.trunc())
    :down => each_quotient(edit out, top, bottom, key, x => x.floor())
    :up => each_quotient(edit out, top, bottom, key, x => x.ceil())
    :nearest => each_quotient(edit out, top, bottom, key, x => x.round())
  }
}

// Adding this to a whole F64 leaves the number in the low bits of the sum.
const to_low_bits = 6_755_399_441_055_744.0

inline fn each_quotient(
  edit out: [i32],
  top: [i32],
  bottom: [i32],
  key: i32,
  round: fn(F64) -> F64,
) {
  require top.size == out.size, bottom.size == out.size

  for k in 0..out.size {
    out[k] =
      i32.wrap((round(to_float(top[k], key) / to_float(bottom[k], key)) + to_low_bits).bits())
  }
}

// A fixed divisor, as a multiplication and a shift (Granlund and Montgomery, 1994, figure 4.1).
pub type Divisor {
  multiplier: u32,
  shift: Shift,
  is_power_of_two: Bool,
  positive_bias: u32,
  negative_bias: u32,
}

type Shift = Int where 0 <= it < 32

pub fn Divisor.new(divisor: Value, rounding: Rounding) -> Divisor {
  require divisor >= 2

  bits = (divisor - 1).bit_width()
  Divisor {
    multiplier: u32(i128(1 << 32) * ((1 << bits) - divisor) / divisor + 1),
    shift: bits - 1,
    is_power_of_two: divisor.is_power_of_two(),
    positive_bias: u32(rounding.bias(divisor, false)),
    negative_bias: u32(rounding.bias(divisor, true)),
  }
}

// Only a uint32 can be too large, since it may have no room for the rounding.
pub fn Divisor.can_divide(self, top: Value) -> Bool { top + @positive_bias <= u32.max_value() }

// Unless `may_be_negative`, every lane is read as unsigned, which is quicker.
pub simd fn divide_by(edit out: [i32], top: [i32], divisor: Divisor, may_be_negative: Bool) {
  require top.size == out.size

  simd512.enable()
  (multiplier, shift) = (divisor.multiplier, divisor.shift)
  if divisor.is_power_of_two {
    divide_sizes(edit out, top, divisor, may_be_negative, size => (size >> 1) >> shift)
  } else {
    divide_sizes(edit out, top, divisor, may_be_negative, size => {
      high = u32((u64(size) * u64(multiplier)) >> 32)
      (high +% ((size -% high) >> 1)) >> shift
    })
  }
}

inline fn divide_sizes(
  edit out: [i32],
  top: [i32],
  divisor: Divisor,
  may_be_negative: Bool,
  quotient: fn(u32) -> u32,
) {
  require top.size == out.size

  (positive_bias, negative_bias) = (divisor.positive_bias, divisor.negative_bias)
  if may_be_negative {
    for k in 0..out.size {
      sign = top[k] >> 31
      bias = if sign < 0 { negative_bias } else { positive_bias }
      out[k] = (i32.wrap(quotient(u32.wrap((top[k] ^ sign) -% sign) +% bias)) ^ sign) -% sign
    }
  } else {
    for k in 0..out.size {
      out[k] = i32.wrap(quotient(u32.wrap(top[k]) +% positive_bias))
    }
  }
}

// A row of blame has, for each lane, the number of the first check that it failed, or this.
pub const no_blame = i32.max_value()

// Blames `check` in each active lane where the operation's exact answer doesn't fit the type. A
// product may be rounded as an F64, but only if it's far outside every type.
pub simd fn blame_overflow(
  edit blame: [i32],
  check: i32,
  active: [i32],
  operator: Operator,
  left: [i32],
  right: [i32],
  number_type: NumberType,
) {
  require active.size == blame.size, left.size == blame.size, right.size == blame.size

  simd512.enable()
  match operator {
    :add => blame_outside(edit blame, check, active, left, right, number_type, (a, b) => a + b)
    :subtract => blame_outside(edit blame, check, active, left, right, number_type, (a, b) => a - b)
    :multiply => blame_outside(edit blame, check, active, left, right, number_type, (a, b) => a * b)
    :divide(_) =>
      blame_outside(edit blame, check, active, left, right, number_type, (a, b) => a / b)
    :minimum | :maximum => {}
  }
}

inline fn blame_outside(
  edit blame: [i32],
  check: i32,
  active: [i32],
  left: [i32],
  right: [i32],
  number_type: NumberType,
  exact: fn(F64, F64) -> F64,
) {
  require active.size == blame.size, left.size == blame.size, right.size == blame.size

  (key, low, high) = (order_key(number_type), F64(number_type.low), F64(number_type.high))
  for k in 0..blame.size {
    answer = exact(to_float(left[k], key), to_float(right[k], key))
    has_failed = ((answer < low) | (answer > high)) & (active[k] != 0)
    blame[k] = min(blame[k], if has_failed { check } else { no_blame })
  }
}

pub simd fn blame_zero(edit blame: [i32], check: i32, active: [i32], divisor: [i32]) {
  require active.size == blame.size, divisor.size == blame.size

  simd512.enable()
  for k in 0..blame.size {
    blame[k] = min(blame[k], if (divisor[k] == 0) & (active[k] != 0) { check } else { no_blame })
  }
}
