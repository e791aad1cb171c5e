// Runs a chain of operations with fixed numbers, such as `min(round(x * 150 / 100) + 5, 9999)`, as
// one SIMD instruction. Knowing the range of x usually turns its division into a shift.
part proofs/scale

import cpu/simd512
import ./blocks { lane, lane_count, row_or_only, row_size }
import ./formula { Range }
import ./numbers { Operator, Rounding, Value }

// For an x that's t above the low end of `input`, this starts with `t * times + plus`, which fits
// a u32. That's divided, and kept between `least` and `most`, and then `base` is added. `output`
// is the range of the answers.
pub type Scale {
  pub readonly input: Range,
  output: Range,
  times: Int,
  plus: Int,
  division: Division = :by_one,
  least: u32 = 0,
  most: u32 = u32.max_value(),
  base: Int,
}
  claim is_well_formed(self)

// `reciprocal` takes the high half of a product, and shifts that.
type Division = by_one | shift(Shift) | reciprocal(u32, Shift)
type Shift = Int where 0 <= it < 32

spec fn Division.of(self, n: Int) -> Int {
  match self {
    :by_one => n
    :shift(shift) => n / (1 << shift)
    :reciprocal(by, shift) => n * by / (1 << 32) / (1 << shift)
  }
}

spec fn Scale.start(self, x: Int) -> Int { (x - @input.low) * @times + @plus }

// What the scale makes of x, in exact arithmetic.
pub spec fn Scale.answer(self, x: Int) -> Int {
  min(max(@division.of(@start(x)), @least), @most) + @base
}

spec fn is_well_formed(scale: Scale) -> Bool {
  Scale { input, output, times, plus, division, least, most, base } = scale
  width = input.high - input.low
  0 <= plus <= u32.max_value()
    and 0 <= width * times + plus <= u32.max_value()
    and if least != 0 or most != u32.max_value() {
      output.low == base + least and output.high == base + most
    } else if division is :by_one {
      plus == max(-times, 0) * width
        and output.low == base
        and output.high == base + max(times, -times) * width
    } else {
      every x in input.low..=input.high {
        output.has(division.of((x - input.low) * times + plus) + base)
      }
    }
}

// Returns the scale that changes nothing.
pub fn Scale.new(input: Range) -> Scale {
  require input.fits_lane()
  claim result.input == input
  claim every x in input.low..=input.high { result.answer(x) == x }

  straight(input, 1, input)
}

// A straight line, which has to reach both ends of `output`.
fn straight(input: Range, times: Int, output: Range) -> Scale {
  proved require max(times, -times) * (input.high - input.low) == output.high - output.low
  proved require output.fits_lane()
  claim result.input == input and result.output == output
  claim every x in input.low..=input.high {
    result.answer(x) == (x - input.low) * times + if times < 0 { output.high } else { output.low }
  }

  Scale { input, output, times, plus: max(-times, 0) * (input.size() - 1), base: output.low }
}

fn Scale.is_limited(self) -> Bool { @least != 0 or @most != u32.max_value() }

fn Scale.is_straight(self) -> Bool { @division is :by_one and not @is_limited() }

// Says whether `answers` runs between what the operation makes of the two ends of a range.
spec fn is_image(answers: Range, of: Range, operator: Operator, number: Value) -> Bool {
  (a, b) = (operator.answer(of.low, number), operator.answer(of.high, number))
  answers.low == min(a, b) and answers.high == max(a, b) and answers.fits_lane()
}

// Returns none for a division by zero, or if the answers don't fit 32 bits.
inline fn image(range: Range, operator: Operator, number: Value) -> Range? {
  claim if result is some(answers) {
    is_image(answers, range, operator, number) and not operator.divides_by_zero(number)
  }

  a = try Value.of(try operator.exact(range.low, number))
  b = try Value.of(try operator.exact(range.high, number))
  answers = Range { low: min(a, b), high: max(a, b) }
  if answers.fits_lane() { answers } else { none }
}

// Returns a scale for this one's answer and `number` under the operator, if there is one.
pub fn Scale.then(self, operator: Operator, number: Value) -> Scale? {
  claim if result is some(next) {
    next.input == @input and not operator.divides_by_zero(number)
  }

  // Fusing the operation into the scale changes no answer, anywhere in the range.
  claim if result is some(next) {
    every x in @input.low..=@input.high { next.answer(x) == operator.answer(@answer(x), number) }
  }

  answers = try image(@output, operator, number)
  match operator {
    :add => Scale { ..self, output: answers, base: @base + number }
    :subtract => Scale { ..self, output: answers, base: @base - number }
    :minimum | :maximum => Scale {
      ..self,
      output: answers,
      least: u32(answers.low - @base),
      most: u32(answers.high - @base),
    }
    :multiply if @is_straight() => @multiplied(number, answers)
    :divide(rounding) if @is_straight() and 0 < number < max_term =>
      @divided(number, rounding, answers)
    :multiply | :divide(_) => none
  }
}

fn Scale.multiplied(self, factor: Value, answers: Range) -> Scale {
  proved require @is_straight() and is_image(answers, @output, :multiply, factor)
  claim result.input == @input
  claim every x in @input.low..=@input.high { result.answer(x) == @answer(x) * factor }

  spec first = if @times < 0 { @output.high } else { @output.low }
  spec rise = (@input.high - @input.low) * @times
  prove every x in @input.low..=@input.high { @answer(x) == (x - @input.low) * @times + first }
  prove first + rise == if @times < 0 { @output.low } else { @output.high }
  prove if @times * factor < 0 { rise * factor <= 0 } else { rise * factor >= 0 }
  straight(@input, @times * factor, answers)
}

// A 32-bit reciprocal is exact for a dividend below this.
const max_term = 1 << 31

fn Scale.divided(self, divisor: Value, rounding: Rounding, answers: Range) -> Scale? {
  require divisor > 0
  proved require @is_straight() and divisor < max_term
  proved require is_image(answers, @output, :divide(rounding), divisor)
  claim if result is some(next) { next.input == @input and next.output == answers }
  claim if result is some(next) {
    every x in @input.low..=@input.high {
      next.answer(x) == numbers.quotient(@answer(x), divisor, rounding)
    }
  }

  // Each rounding is rounding down after adding something, but that may depend on the sign.
  width = @input.size() - 1
  (if_positive, if_negative) =
    (rounding.bias(divisor, false), divisor - 1 - rounding.bias(divisor, true))
  if if_positive != if_negative and @base < 0 < @base + @times.abs() * width { return none }
  lowest = @base + if @base < 0 { if_negative } else { if_positive }

  // In lowest terms, the answer is `base + (t * times + plus) / over`.
  (base, common) = (lowest.floor_div(divisor), @times.abs().gcd(divisor))
  (times, over) = (@times / common, divisor / common)
  plus = (@plus + lowest - base * divisor) / common
  prove @times == times * common and divisor == over * common and over > 0
  prove every x in @input.low..=@input.high {
    0 <= @start(x) and @answer(x) == @start(x) + @base and @output.has(@answer(x))
  }

  prove every x in @input.low..=@input.high {
    n = (x - @input.low) * times + plus
    n >= 0
      and numbers.quotient(@answer(x), divisor, rounding) == base + n / over
      and answers.has(base + n / over)
  } by {
    rounds_down_after_adding(@answer(x), divisor, rounding, lowest - @base, base)
    in_lowest_terms((x - @input.low) * times, @plus + lowest - base * divisor, over, common)
    quotient_is_monotonic(@output.low, @answer(x), divisor, rounding)
    quotient_is_monotonic(@answer(x), @output.high, divisor, rounding)
  }

  if over == 1 {
    prove @answer(@input.low) == (if times < 0 { @output.high } else { @output.low })
    prove @answer(@input.high) == (if times < 0 { @output.low } else { @output.high })
    prove base + plus == (if times < 0 { answers.high } else { answers.low })
    return straight(@input, times, answers)
  }

  fraction(@input, times, plus, over, base, answers)
}

// Returns a scale for `base + (t * times + plus) / over`, unless that dividend gets too large.
fn fraction(input: Range, times: Int, plus: Int, over: Int, base: Int, output: Range) -> Scale? {
  proved require 1 < over < max_term
  proved require every x in input.low..=input.high {
    n = (x - input.low) * times + plus
    n >= 0 and output.has(base + n / over)
  }

  claim if result is some(scale) { scale.input == input and scale.output == output }
  claim if result is some(scale) {
    every x in input.low..=input.high {
      scale.answer(x) == base + ((x - input.low) * times + plus) / over
    }
  }

  width = input.size() - 1
  largest = plus + max(times, 0) * width
  if largest >= max_term { return none }
  prove (input.low - input.low) * times + plus >= 0 and (input.high - input.low) * times + plus >= 0

  // Binary fractions, rounded up, give the same answers if their errors add up to under 1 / over.
  shift = min(32 - (largest / over).bit_width(), 31)
  one = 1 << shift
  (near_times, near_plus) = ((times * one).ceil_div(over), (plus * one).ceil_div(over))
  if (near_times * over - times * one) * width + (near_plus * over - plus * one) < one {
    prove every x in input.low..=input.high {
      near = (x - input.low) * near_times + near_plus
      0 <= near <= u32.max_value() and near / one == ((x - input.low) * times + plus) / over
    } by {
      shift_is_exact(x - input.low, width, times, plus, over, near_times, near_plus, one, largest)
    }

    return Scale {
      input,
      output,
      times: near_times,
      plus: near_plus,
      division: :shift(shift),
      base,
    }
  }

  bits = (over - 1).bit_width()
  by = u32((max_term << bits).ceil_div(over))
  prove every x in input.low..=input.high {
    n = (x - input.low) * times + plus
    Division.reciprocal(by, bits - 1).of(n) == n / over
  } by {
    reciprocal_is_exact((x - input.low) * times + plus, over, by, bits - 1)
  }

  Scale { input, output, times, plus, division: :reciprocal(by, bits - 1), base }
}

// The number in the scale's input range, if there is one, that has these low 32 bits.
pub spec fn Scale.number_in(self, bits: Int) -> Int { @input.low + u32.wrap(bits - @input.low) }

pub spec fn product(lanes: [i32], factors: [i32]?, k: Int) -> i32 {
  if factors is some(others) { lane(lanes, k) *% lane(others, k) } else { lane(lanes, k) }
}

// Scales each lane, or its product with the same lane of `factors`.
pub simd fn Scale.apply(self, edit out: [i32], lanes: [i32], factors: [i32]?) {
  claim every k in 0..lane_count(out.size) {
    x = @number_in(product(lanes, factors, k))
    if @input.has(x) { out[k] == i32.wrap(@answer(x)) }
  } by {
    lane_is_exact(self, product(lanes, factors, k), 0)
  }

  simd512.enable()
  @apply_as(edit out, lanes, factors, 0, answer => i32.wrap(answer))
}

// The same, but it writes how far each answer is above `least`, which has to be less than 2^16.
pub simd fn Scale.apply_narrow(self, edit out: [u16], lanes: [i32], factors: [i32]?, least: Value) {
  claim every k in 0..lane_count(out.size) {
    x = @number_in(product(lanes, factors, k))
    if @input.has(x) and 0 <= @answer(x) - least < 1 << 16 { out[k] == @answer(x) - least }
  } by {
    lane_is_exact(self, product(lanes, factors, k), least)
  }

  simd512.enable()
  @apply_as(edit out, lanes, factors, least, answer => u16.wrap(answer))
}

type Row = [u32; row_size]

// This and the next two choose a loop that has only the operations that are needed.
inline fn Scale.apply_as<T: Plain>(
  self,
  edit out: [T],
  lanes: [i32],
  factors: [i32]?,
  origin: Value,
  store: fn(u32) -> T,
) {
  claim every k in 0..lane_count(out.size) {
    identical(out[k], store(@lane_answer(product(lanes, factors, k), origin)))
  }

  (least, most, base) = (@least, @most, u32.wrap(@base - origin))
  if @is_limited() {
    @divide_each(edit out, lanes, factors, n => store(min(max(n, least), most) +% base))
  } else if base == 0 {
    @divide_each(edit out, lanes, factors, n => store(n))
  } else {
    @divide_each(edit out, lanes, factors, n => store(n +% base))
  }
}

inline fn Scale.divide_each<T: Plain>(
  self,
  edit out: [T],
  lanes: [i32],
  factors: [i32]?,
  finish: fn(u32) -> T,
) {
  claim every k in 0..lane_count(out.size) {
    identical(out[k], finish(@division.of_lane(@lane_start(product(lanes, factors, k)))))
  }

  match @division {
    :by_one => @multiply_each(edit out, lanes, factors, none, finish)
    :shift(shift) => @multiply_each(edit out, lanes, factors, none, n => finish(n >> shift))
    :reciprocal(by, shift) => @multiply_each(edit out, lanes, factors, by, n => finish(n >> shift))
  }
}

// The processor multiplies the even and the odd lanes separately, and it's quicker to say so.
inline fn multiply_high(edit row: Row, by: u32) {
  claim every k in 0..row_size { row[k] == high_half((old row)[k], by) }

  var even = [u64(0); row_size / 2], odd = [u64(0); row_size / 2]
  for k in 0..row_size / 2 { even[k] = u64(row[2 * k]) * u64(by) }
  for k in 0..row_size / 2 { odd[k] = u64(row[2 * k + 1]) * u64(by) }
  for k in 0..row_size / 2 {
    row[2 * k] = u32(even[k] >> 32)
    row[2 * k + 1] = u32(odd[k] >> 32)
  }
}

inline fn Scale.multiply_each<T: Plain>(
  self,
  edit out: [T],
  lanes: [i32],
  factors: [i32]?,
  reciprocal: u32?,
  finish: fn(u32) -> T,
) {
  claim every k in 0..lane_count(out.size) {
    identical(out[k], finish(high_half(@lane_start(product(lanes, factors, k)), reciprocal)))
  }

  times = u32.wrap(@times)
  plus = u32.wrap(@plus) -% u32.wrap(@input.low) *% times
  match factors {
    none =>
      each_row(edit out, lanes, lanes, (a, _) => u32.wrap(a) *% times +% plus, reciprocal, finish)
    some(others) if times == 1 =>
      each_row(edit out, lanes, others, (a, b) => u32.wrap(a *% b) +% plus, reciprocal, finish)
    some(others) => each_row(
      edit out,
      lanes,
      others,
      (a, b) => u32.wrap(a *% b) *% times +% plus,
      reciprocal,
      finish,
    )
  }
}

inline fn each_row<T: Plain>(
  edit out: [T],
  left: [i32],
  right: [i32],
  start: fn(i32, i32) -> u32,
  reciprocal: u32?,
  finish: fn(u32) -> T,
) {
  claim every k in 0..lane_count(out.size) {
    identical(out[k], finish(high_half(start(lane(left, k), lane(right, k)), reciprocal)))
  }

  for y in 0..out.size / row_size {
    (a, b) = (row_or_only(left, y), row_or_only(right, y))
    var answers = [u32(0); row_size]
    for k in 0..row_size { answers[k] = start(a[k], b[k]) }
    if reciprocal is some(by) { multiply_high(edit answers, by) }
    edit row = blocks.row(edit out, y)
    for k in 0..row_size { row[k] = finish(answers[k]) }
  }
}
