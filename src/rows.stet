// The SIMD arithmetic. A row has one number for each of 64 combinations, and each function here
// does one operation for a sheet of rows. An operand may be a single row, to be used for them all.
//
// A lane holds the low 32 bits of its number, so a large uint32 looks negative. A lane that has
// divided by zero, or is on the side of an `if` that it doesn't take, holds rubbish. That's why
// nothing here may panic, whatever is in a lane.
part proofs/rows

import cpu/simd512
import ./blocks { lane, lane_count, row_or_only, row_size }
import ./formula { Range }
import ./numbers { NumberType, Operator, Rounding, Value }

pub fn to_lane(value: Value) -> i32 { i32.wrap(value) }

pub fn from_lane(bits: i32, number_type: NumberType) -> Value {
  if number_type is :uint32 { Int(u32.wrap(bits)) } else { Int(bits) }
}

// Says whether a lane reads back as this number. A blame does, though it may not fit the type.
pub spec fn can_hold(number: Int, number_type: NumberType) -> Bool {
  if number_type is :uint32 { NumberType.uint32.has(number) } else { NumberType.int32.has(number) }
}

// Lanes compare as their numbers do, once they've been XORed with this.
pub fn order_key(number_type: NumberType) -> i32 {
  claim every bits: i32 { (bits ^ result) - result == from_lane(bits, number_type) }

  if number_type is :uint32 { i32.min_value() } else { 0 }
}

inline fn to_float(bits: i32, key: i32) -> F64 {
  claim if key == 0 or key == i32.min_value() { result == F64(Int(bits ^ key) - key) }

  F64(bits ^ key) - F64(key)
}

inline fn each_lane(edit out: [i32], left: [i32], right: [i32], operation: fn(i32, i32) -> i32) {
  claim every k in 0..lane_count(out.size) { out[k] == operation(lane(left, k), lane(right, k)) }

  for y in 0..out.size / row_size {
    (a, b) = (row_or_only(left, y), row_or_only(right, y))
    edit row = blocks.row(edit out, y)
    for k in 0..row_size { row[k] = operation(a[k], b[k]) }
  }
}

pub simd fn fill(edit row: [i32], bits: i32) {
  require row.size == row_size
  claim every k in 0..row_size { row[k] == bits }

  simd512.enable()
  for k in 0..row_size { row[k] = bits }
}

pub type Simple = add | subtract | multiply | minimum | maximum

pub spec fn Simple.of(self, a: i32, b: i32, key: i32) -> i32 {
  match self {
    :add => i32.wrap(a + b)
    :subtract => i32.wrap(a - b)
    :multiply => i32.wrap(a * b)
    :minimum => if (a ^ key) < (b ^ key) { a } else { b }
    :maximum => if (a ^ key) < (b ^ key) { b } else { a }
  }
}

inline fn lesser(a: i32, b: i32, key: i32) -> i32 {
  claim result == Simple.minimum.of(a, b, key) by bits

  min(a ^ key, b ^ key) ^ key
}

inline fn greater(a: i32, b: i32, key: i32) -> i32 {
  claim result == Simple.maximum.of(a, b, key) by bits

  max(a ^ key, b ^ key) ^ key
}

pub simd fn combine(edit out: [i32], operation: Simple, left: [i32], right: [i32], key: i32) {
  claim every k in 0..lane_count(out.size) {
    out[k] == operation.of(lane(left, k), lane(right, k), key)
  }

  simd512.enable()
  match operation {
    :add => each_lane(edit out, left, right, (a, b) => a +% b)
    :subtract => each_lane(edit out, left, right, (a, b) => a -% b)
    :multiply => each_lane(edit out, left, right, (a, b) => a *% b)
    :minimum => each_lane(edit out, left, right, (a, b) => lesser(a, b, key))
    :maximum => each_lane(edit out, left, right, (a, b) => greater(a, b, key))
  }
}

pub type Test = less | equal

pub spec fn Test.holds(self, a: Int, b: Int) -> Bool {
  if self is :less { a < b } else { a == b }
}

pub simd fn choose(
  edit out: [i32],
  test: Test,
  left: [i32],
  right: [i32],
  yes: [i32],
  no: [i32],
  key: i32,
) {
  claim every k in 0..lane_count(out.size) { out[k] == chosen(test, left, right, yes, no, key, k) }

  simd512.enable()
  for y in 0..out.size / row_size {
    (a, b) = (row_or_only(left, y), row_or_only(right, y))
    (if_so, if_not) = (row_or_only(yes, y), row_or_only(no, y))
    choose_row(edit blocks.row(edit out, y), test, a, b, if_so, if_not, key)
  }
}

pub spec fn chosen(
  test: Test,
  left: [i32],
  right: [i32],
  yes: [i32],
  no: [i32],
  key: i32,
  k: Int,
) -> i32 {
  if test.holds(lane(left, k) ^ key, lane(right, k) ^ key) { lane(yes, k) } else { lane(no, k) }
}

inline fn choose_row(
  edit row: [i32],
  test: Test,
  a: [i32],
  b: [i32],
  yes: [i32],
  no: [i32],
  key: i32,
) {
  claim every k in 0..row_size {
    row[k] == if test.holds(a[k] ^ key, b[k] ^ key) { yes[k] } else { no[k] }
  }

  match test {
    :less => for k in 0..row_size {
      row[k] = if (a[k] ^ key) < (b[k] ^ key) { yes[k] } else { no[k] }
    }
    :equal => for k in 0..row_size {
      row[k] = if a[k] == b[k] { yes[k] } else { no[k] }
    }
  }
}

pub simd fn wrap(edit out: [i32], lanes: [i32], number_type: NumberType) {
  claim every k in 0..lane_count(out.size) {
    out[k] == i32.wrap(number_type.wrapped(lane(lanes, k)))
  }

  simd512.enable()
  (low, mask) = (to_lane(number_type.low), i32.wrap(number_type.high - number_type.low))
  each_lane(edit out, lanes, lanes, (a, _) => ((a -% low) & mask) +% low)
}

// A float division rounds to the right whole number if its operands have a few bits to spare,
// since the true quotient is then further from any other answer than the float's error.
pub const max_small = 1 << 22

pub spec fn is_small_quotient(out: i32, a: i32, b: i32, rounding: Rounding) -> Bool {
  b == 0 or max(max(a, -a), max(b, -b)) > max_small or out == numbers.quotient(a, b, rounding)
}

// Neither number may be further from 0 than `max_small`. This and `divide_large` rely on a float
// division being exact where it can be, which the prover doesn't know.
pub simd fn divide_small(edit out: [i32], top: [i32], bottom: [i32], rounding: Rounding) {
  tested claim every k in 0..lane_count(out.size) {
    is_small_quotient(out[k], lane(top, k), lane(bottom, k), rounding)
  }

  simd512.enable()
  match rounding {
    :toward_zero => each_lane(edit out, top, bottom, (a, b) => small_lane(F32(a) / F32(b)))
    :down => each_lane(edit out, top, bottom, (a, b) => small_lane((F32(a) / F32(b)).floor()))
    :up => each_lane(edit out, top, bottom, (a, b) => small_lane((F32(a) / F32(b)).ceil()))
    :nearest => each_lane(edit out, top, bottom, (a, b) => small_lane((F32(a) / F32(b)).round()))
  }
}

// Only rubbish is ever clamped.
inline fn small_lane(quotient: F32) -> i32 { i32(quotient.to_int_clamped(-max_small, max_small)) }

// Up to here, the roundings in a float's guess at a quotient add up to well under a half.
const max_guess = 1 << 20

pub spec fn is_guessable(top: Int, bottom: Int) -> Bool {
  0 <= top < max_guess * bottom and top + bottom <= i32.max_value()
}

pub fn can_guess(top: Range, bottom: Range) -> Bool {
  claim every a in top.low..=top.high {
    every b in bottom.low..=bottom.high {
      if result and b != 0 { is_guessable(a, b) }
    }
  }

  top.low >= 0
    and bottom.low >= 0
    and top.high + bottom.high <= i32.max_value()
    and top.high < max_guess * max(bottom.low, 1)
}

// Returns the bits of a float.
pub inline fn reciprocal_of(number: i32) -> i32 { i32.wrap((1.0 / F32(number)).bits()) }

pub simd fn reciprocal(edit out: [i32], lanes: [i32]) {
  claim every k in 0..lane_count(out.size) { out[k] == reciprocal_of(lane(lanes, k)) }

  simd512.enable()
  each_lane(edit out, lanes, lanes, (a, _) => reciprocal_of(a))
}

pub spec fn is_guessed(out: i32, a: i32, b: i32, reciprocal_bits: i32, rounding: Rounding) -> Bool {
  not (is_guessable(a, b) and reciprocal_bits == reciprocal_of(b))
    or out == numbers.quotient(a, b, rounding)
}

// Guesses each quotient from the `reciprocal` of `bottom`, which is often the same for a whole
// block, and corrects it by its remainder. It needs `can_guess`.
pub simd fn divide_by_guess(
  edit out: [i32],
  top: [i32],
  bottom: [i32],
  reciprocals: [i32],
  rounding: Rounding,
) {
  claim every k in 0..lane_count(out.size) {
    is_guessed(out[k], lane(top, k), lane(bottom, k), lane(reciprocals, k), rounding)
  }

  simd512.enable()
  match rounding {
    :toward_zero | :down => each_guess(edit out, top, bottom, reciprocals, :down)
    :up => each_guess(edit out, top, bottom, reciprocals, :up)
    :nearest => each_guess(edit out, top, bottom, reciprocals, :nearest)
  }
}

inline fn each_guess(
  edit out: [i32],
  top: [i32],
  bottom: [i32],
  reciprocals: [i32],
  rounding: Rounding,
) {
  claim every k in 0..lane_count(out.size) {
    out[k] == guess(lane(top, k), lane(bottom, k), lane(reciprocals, k), rounding)
  }

  for y in 0..out.size / row_size {
    (a, b, bits) = (row_or_only(top, y), row_or_only(bottom, y), row_or_only(reciprocals, y))
    edit row = blocks.row(edit out, y)
    for k in 0..row_size { row[k] = guess(a[k], b[k], bits[k], rounding) }
  }
}

inline fn guess(a: i32, b: i32, reciprocal_bits: i32, rounding: Rounding) -> i32 {
  claim is_guessed(result, a, b, reciprocal_bits, rounding)
  claim if rounding is :down { is_guessed(result, a, b, reciprocal_bits, :toward_zero) }

  biased = a +% match rounding {
    :toward_zero | :down => 0
    :up => b -% 1
    :nearest => b >> 1
  }

  right_or_one_more = small_lane(F32(biased).mul_add(F32.from_bits(u32.wrap(reciprocal_bits)), 0.5))
  proof if is_guessable(a, b) and reciprocal_bits == reciprocal_of(b) {
    guess_is_close(biased, b)

    // So the remainder fits a lane, and is negative just if the guess is one too many.
    prove -b <= biased - right_or_one_more * b < b
  }

  right_or_one_more +% ((biased -% right_or_one_more *% b) >> 31)
}

pub spec fn is_large_quotient(
  out: i32,
  a: i32,
  b: i32,
  rounding: Rounding,
  number_type: NumberType,
) -> Bool {
  (top, bottom) = (from_lane(a, number_type), from_lane(b, number_type))
  bottom == 0 or out == i32.wrap(numbers.quotient(top, bottom, rounding))
}

pub simd fn divide_large(
  edit out: [i32],
  top: [i32],
  bottom: [i32],
  rounding: Rounding,
  number_type: NumberType,
) {
  tested claim every k in 0..lane_count(out.size) {
    is_large_quotient(out[k], lane(top, k), lane(bottom, k), rounding, number_type)
  }

  simd512.enable()
  key = order_key(number_type)
  match rounding {
    :toward_zero => each_quotient(edit out, top, bottom, key, x => x.trunc())
    :down => each_quotient(edit out, top, bottom, key, x => x.floor())
    :up => each_quotient(edit out, top, bottom, key, x => x.ceil())
    :nearest => each_quotient(edit out, top, bottom, key, x => x.round())
  }
}

// Adding this to a whole F64 leaves the number in the low bits of the sum.
const to_low_bits = 6_755_399_441_055_744.0

inline fn each_quotient(
  edit out: [i32],
  top: [i32],
  bottom: [i32],
  key: i32,
  round: fn(F64) -> F64,
) {
  each_lane(edit out, top, bottom, (a, b) => {
    i32.wrap((round(to_float(a, key) / to_float(b, key)) + to_low_bits).bits())
  })
}

// A fixed divisor, as a multiplication and a shift (Granlund and Montgomery, 1994, figure 4.1).
pub type Divisor {
  pub readonly number: ProofOnly<Value>,
  pub readonly rounding: ProofOnly<Rounding>,
  multiplier: u32,
  shift: Shift,
  is_power_of_two: Bool,
  positive_bias: u32,
  negative_bias: u32,
}
  claim 1 << @shift < @number <= 2 << @shift
  claim if @is_power_of_two { @number == 2 << @shift }
  claim @multiplier + (1 << 32) == (1 << 32) * (2 << @shift) / @number + 1
  claim @positive_bias == @rounding.bias(@number, false)
  claim @negative_bias == @rounding.bias(@number, true)

type Shift = Int where 0 <= it < 32

pub fn Divisor.new(divisor: Value, rounding: Rounding) -> Divisor {
  require divisor >= 2
  claim result.number == divisor and result.rounding == rounding

  bits = (divisor - 1).bit_width()
  Divisor {
    number: proof_only(divisor),
    rounding: proof_only(rounding),
    multiplier: u32(i128(1 << 32) * ((1 << bits) - divisor) / divisor + 1),
    shift: bits - 1,
    is_power_of_two: divisor.is_power_of_two(),
    positive_bias: u32(rounding.bias(divisor, false)),
    negative_bias: u32(rounding.bias(divisor, true)),
  }
}

// Only a uint32 can be too large, since it may have no room for the rounding.
pub fn Divisor.can_divide(self, top: Value) -> Bool { top + @positive_bias <= u32.max_value() }

// Says whether `out` has the quotient of the number in `bits`, if this divisor can divide that. A
// divisor of a negative number has to fit an int32 too.
pub spec fn Divisor.gives(self, out: i32, bits: i32, may_be_negative: Bool) -> Bool {
  top = from_lane(bits, if may_be_negative { :int32 } else { :uint32 })
  if @can_divide(top) and (top >= 0 or @number <= i32.max_value()) {
    out == i32.wrap(numbers.quotient(top, @number, @rounding))
  } else {
    true
  }
}

// Unless `may_be_negative`, every lane is read as unsigned, which is quicker.
pub simd fn divide_by(edit out: [i32], top: [i32], divisor: Divisor, may_be_negative: Bool) {
  claim every k in 0..lane_count(out.size) { divisor.gives(out[k], lane(top, k), may_be_negative) }

  simd512.enable()
  if divisor.is_power_of_two {
    divide_sizes(edit out, top, divisor, may_be_negative, size => divisor.by_shift(size))
  } else {
    divide_sizes(edit out, top, divisor, may_be_negative, size => divisor.by_product(size))
  }
}

inline fn Divisor.by_shift(self, size: u32) -> u32 {
  claim if @is_power_of_two { result == size / @number }

  (size >> 1) >> @shift
}

inline fn Divisor.by_product(self, size: u32) -> u32 {
  claim result == size / @number by { product_is_exact(self, size) }

  high = u32((u64(size) * u64(@multiplier)) >> 32)
  (high +% ((size -% high) >> 1)) >> @shift
}

inline fn divide_sizes(
  edit out: [i32],
  top: [i32],
  divisor: Divisor,
  may_be_negative: Bool,
  quotient: fn(u32) -> u32,
) {
  claim if every size: u32 { quotient(size) == size / divisor.number } {
    every k in 0..lane_count(out.size) { divisor.gives(out[k], lane(top, k), may_be_negative) }
  }

  if may_be_negative {
    each_lane(edit out, top, top, (a, _) => divisor.of_signed(a, quotient))
  } else {
    each_lane(edit out, top, top, (a, _) => divisor.of_unsigned(a, quotient))
  }
}

inline fn Divisor.of_signed(self, a: i32, quotient: fn(u32) -> u32) -> i32 {
  claim if every size: u32 { quotient(size) == size / @number } { @gives(result, a, true) }

  sign = a >> 31
  bias = if sign < 0 { @negative_bias } else { @positive_bias }
  size = u32.wrap((a ^ sign) -% sign)
  prove size == max(a, -a) and sign == if a < 0 { -1 } else { 0 }
  proof numbers.divides_by_size(a, @number, @rounding)
  (i32.wrap(quotient(size +% bias)) ^ sign) -% sign
}

inline fn Divisor.of_unsigned(self, a: i32, quotient: fn(u32) -> u32) -> i32 {
  claim if every size: u32 { quotient(size) == size / @number } { @gives(result, a, false) }

  proof numbers.divides_by_size(u32.wrap(a), @number, @rounding)
  i32.wrap(quotient(u32.wrap(a) +% @positive_bias))
}

// A row of blame has, for each lane, the number of the first check that it failed, or this.
pub const no_blame = i32.max_value()

// Says whether `blame` is right for these two lanes. If either holds rubbish, it may be either.
pub spec fn is_blamed(
  blame: i32,
  check: i32,
  operator: Operator,
  a: i32,
  b: i32,
  number_type: NumberType,
) -> Bool {
  (left, right) = (from_lane(a, number_type), from_lane(b, number_type))
  if number_type.has(left) and number_type.has(right) and not operator.divides_by_zero(right) {
    blame == if number_type.has(operator.answer(left, right)) { no_blame } else { check }
  } else {
    blame == check or blame == no_blame
  }
}

// Blames `check` in each lane where the operation's exact answer doesn't fit the type.
pub simd fn blame_overflow(
  edit blame: [i32],
  check: i32,
  operator: Operator,
  left: [i32],
  right: [i32],
  number_type: NumberType,
) {
  claim every k in 0..lane_count(blame.size) {
    is_blamed(blame[k], check, operator, lane(left, k), lane(right, k), number_type)
  } by {
    floats_tell(operator, lane(left, k), lane(right, k), number_type)
  }

  simd512.enable()
  match operator {
    :add => blame_outside(edit blame, check, left, right, number_type, (a, b) => a + b)
    :subtract => blame_outside(edit blame, check, left, right, number_type, (a, b) => a - b)
    :multiply => blame_outside(edit blame, check, left, right, number_type, (a, b) => a * b)
    :divide(_) => blame_outside(edit blame, check, left, right, number_type, (a, b) => a / b)
    :minimum | :maximum => blame.fill(no_blame)
  }
}

// The limits are a half beyond the type's, which is more than a float can be out by near them.
inline fn blame_outside(
  edit blame: [i32],
  check: i32,
  left: [i32],
  right: [i32],
  number_type: NumberType,
  exact: fn(F64, F64) -> F64,
) {
  claim every k in 0..lane_count(blame.size) {
    key = order_key(number_type)
    answer = exact(to_float(lane(left, k), key), to_float(lane(right, k), key))
    blame[k] == if is_outside(answer, number_type) { check } else { no_blame }
  }

  key = order_key(number_type)
  (low, high) = (F64(number_type.low) - 0.5, F64(number_type.high) + 0.5)
  each_lane(edit blame, left, right, (a, b) => {
    answer = exact(to_float(a, key), to_float(b, key))
    if (answer < low) | (answer > high) { check } else { no_blame }
  })
}
