// Runs a chain of operations with fixed numbers, such as `min(round(x * 150 / 100) + 5, 9999)`, as
// one SIMD instruction. Knowing the range of x usually turns its division into a shift.
import cpu/simd512
import ./blocks { row_or_only, row_size }
import ./formula { Range }
import ./numbers { Operator, Rounding, Value }

// For an x that's t above the low end of `input`, this starts with `t * times + plus`, which fits
// a u32. That's divided, and kept between `least` and `most`, and then `base` is added.
pub type Scale {
  input: Range,
  times: Int,
  plus: Int,
  division: Division = :by_one,
  least: u32 = 0,
  most: u32 = u32.max_value(),
  base: Int,
}

// `reciprocal` takes the high half of a product, and shifts that.
type Division = by_one | shift(Shift) | reciprocal(u32, Shift)
type Shift = Int where 0 <= it < 32

// Returns the scale that changes nothing.
pub fn Scale.new(input: Range) -> Scale { straight(input, 1, input.low) }

// A straight line, whose lowest answer is `base`.
fn straight(input: Range, times: Int, base: Int) -> Scale {
  Scale { input, times, plus: max(-times, 0) * (input.size() - 1), base }
}

fn Scale.is_limited(self) -> Bool { @least != 0 or @most != u32.max_value() }

fn Scale.is_straight(self) -> Bool { @division is :by_one and not @is_limited() }

// Returns a scale for this one's answer and `number` under the operator, if there is one. `answers`
// has to be the exact range of that operation.
pub fn Scale.then(self, operator: Operator, number: Value, answers: Range) -> Scale? {
  match operator {
    :add => Scale { ..self, base: @base + number }
    :subtract => Scale { ..self, base: @base - number }
    :minimum | :maximum => Scale {
      ..self,
      least: u32(answers.low - @base),
      most: u32(answers.high - @base),
    }
    :multiply if @is_straight() => straight(@input, @times * number, answers.low)
    :divide(rounding) if @is_straight() and 0 < number < max_term => @divided(number, rounding)
    :multiply | :divide(_) => none
  }
}

// A 32-bit reciprocal is exact for a dividend below this.
const max_term = 1 << 31

fn Scale.divided(self, divisor: Int, rounding: Rounding) -> Scale? {
  require divisor > 0

  // Each rounding is rounding down after adding something, but that may depend on the sign.
  width = @input.size() - 1
  (if_positive, if_negative) =
    (rounding.bias(divisor, false), divisor - 1 - rounding.bias(divisor, true))
  if if_positive != if_negative and @base < 0 < @base + @times.abs() * width { return none }
  lowest = @base + if @base < 0 { if_negative } else { if_positive }

  // In lowest terms, the answer is `base + (t * times + plus) / over`.
  (base, common) = (lowest.floor_div(divisor), @times.abs().gcd(divisor))
  (times, over) = (@times / common, divisor / common)
  if over == 1 { return straight(@input, times, base) }
  plus = (@plus + lowest - base * divisor) / common
  largest = plus + max(times, 0) * width
  if largest >= max_term { return none }

  // Binary fractions, rounded up, give the same answers if their errors add up to under 1 / over.
  shift = min(32 - (largest / over).bit_width(), 31)
  one = 1 << shift
  (near_times, near_plus) = ((times * one).ceil_div(over), (plus * one).ceil_div(over))
  if (near_times * over - times * one) * width + (near_plus * over - plus * one) < one {
    return Scale {
      input: @input,
      times: near_times,
      plus: near_plus,
      division: :shift(shift),
      base,
    }
  }

  bits = (over - 1).bit_width()
  division = Division.reciprocal(u32((max_term << bits).ceil_div(over)), bits - 1)
  Scale { input: @input, times, plus, division, base }
}

// Scales each lane, or its product with the same lane of `factors`.
pub simd fn Scale.apply(self, edit out: [i32], lanes: [i32], factors: [i32]?) {
  simd512.enable()
  @apply_as(edit out, lanes, factors, 0, answer => i32.wrap(answer))
}

// The same, but it writes how far each answer is above `least`, which has to be less than 2^16.
pub simd fn Scale.apply_narrow(self, edit out: [u16], lanes: [i32], factors: [i32]?, least: Value) {
  simd512.enable()
  @apply_as(edit out, lanes, factors, least, answer => u16.wrap(answer))
}

type Row = [u32; row_size]

// This and the next two choose a loop that has only the operations that are needed.
inline fn Scale.apply_as<T: Plain>(
  self,
  edit out: [T],
  lanes: [i32],
  factors: [i32]?,
  origin: Value,
  store: fn(u32) -> T,
) {
  (least, most, base) = (@least, @most, u32.wrap(@base - origin))
  if @is_limited() {
    @divide_each(edit out, lanes, factors, n => min(max(n, least), most) +% base, store)
  } else if base == 0 {
    @divide_each(edit out, lanes, factors, n => n, store)
  } else {
    @divide_each(edit out, lanes, factors, n => n +% base, store)
  }
}

inline fn Scale.divide_each<T: Plain>(
  self,
  edit out: [T],
  lanes: [i32],
  factors: [i32]?,
  finish: fn(u32) -> u32,
  store: fn(u32) -> T,
) {
  match @division {
    :by_one => @multiply_each(edit out, lanes, factors, store, (edit row) => {
      for k in 0..row_size { row[k] = finish(row[k]) }
    })
    :shift(shift) => @multiply_each(edit out, lanes, factors, store, (edit row) => {
      for k in 0..row_size { row[k] = finish(row[k] >> shift) }
    })
    :reciprocal(by, shift) => @multiply_each(edit out, lanes, factors, store, (edit row) => {
      multiply_high(edit row, by)
      for k in 0..row_size { row[k] = finish(row[k] >> shift) }
    })
  }
}

// The processor multiplies the even and the odd lanes separately, and it's quicker to say so.
inline fn multiply_high(edit row: Row, by: u32) {
  var even = [u64(0); row_size / 2], odd = [u64(0); row_size / 2]
  for k in 0..row_size / 2 { even[k] = u64(row[2 * k]) * u64(by) }
  for k in 0..row_size / 2 { odd[k] = u64(row[2 * k + 1]) * u64(by) }
  for k in 0..row_size / 2 {
    row[2 * k] = u32(even[k] >> 32)
    row[2 * k + 1] = u32(odd[k] >> 32)
  }
}

inline fn Scale.multiply_each<T: Plain>(
  self,
  edit out: [T],
  lanes: [i32],
  factors: [i32]?,
  store: fn(u32) -> T,
  finish: fn(edit Row),
) {
  times = u32.wrap(@times)
  plus = u32.wrap(@plus) -% u32.wrap(@input.low) *% times
  match factors {
    none => each_row(edit out, lanes, lanes, (a, _) => u32.wrap(a) *% times +% plus, finish, store)
    some(others) if times == 1 =>
      each_row(edit out, lanes, others, (a, b) => u32.wrap(a *% b) +% plus, finish, store)
    some(others) =>
      each_row(edit out, lanes, others, (a, b) => u32.wrap(a *% b) *% times +% plus, finish, store)
  }
}

inline fn each_row<T: Plain>(
  edit out: [T],
  left: [i32],
  right: [i32],
  start: fn(i32, i32) -> u32,
  finish: fn(edit Row),
  store: fn(u32) -> T,
) {
  for y in 0..out.size / row_size {
    (a, b) = (row_or_only(left, y), row_or_only(right, y))
    var answers = [u32(0); row_size]
    for k in 0..row_size { answers[k] = start(a[k], b[k]) }
    finish(edit answers)
    edit row = blocks.row(edit out, y)
    for k in 0..row_size { row[k] = store(answers[k]) }
  }
}
