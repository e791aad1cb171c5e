// Works out how large an operation's answer can get. The SIMD version leaves out the overflow
// check wherever these bounds fit the game's type, so a slip here would hide an overflow.
import ./formula { Range }
import ./numbers { NumberType, Operator, Rounding, Value }

pub data Bounds { low: i128, high: i128 }

// Returns none unless every number in these bounds fits the type.
pub fn Bounds.within(self, number_type: NumberType) -> Range? {
  claim if result is some(range) {
    range.low == @low and range.high == @high and range.fits(number_type)
  }

  if not (number_type.holds(@low) and number_type.holds(@high)) { return none }
  Range { low: Int(@low), high: Int(@high) }
}

pub fn of(operator: Operator, left: Range, right: Range) -> Bounds {
  match operator {
    :add => Bounds { low: left.low + right.low, high: left.high + right.high }
    :subtract => Bounds { low: left.low - right.high, high: left.high - right.low }
    :multiply => product(left, right)
    :divide(rounding) => quotient(left, right, rounding)
    :minimum => Bounds { low: min(left.low, right.low), high: min(left.high, right.high) }
    :maximum => Bounds { low: max(left.low, right.low), high: max(left.high, right.high) }
  }
}

// Returns the range of the operation's answers, or none if one of them might not fit the type.
pub inline fn if_it_fits(
  operator: Operator,
  left: Range,
  right: Range,
  number_type: NumberType,
) -> Range? {
  claim if result is some(range) {
    range.fits(number_type) and covers(range, operator, left, right)
  }

  prove every a in left.low..=left.high {
    every b in right.low..=right.high {
      operator.divides_by_zero(b)
        or of(operator, left, right).low <= operator.answer(a, b) <= of(operator, left, right).high
    }
  } by {
    no_answer_escapes(operator, left, right, a, b)
  }

  of(operator, left, right).within(number_type)
}

pub spec fn covers(range: Range, operator: Operator, left: Range, right: Range) -> Bool {
  every a in left.low..=left.high {
    every b in right.low..=right.high {
      operator.divides_by_zero(b) or range.has(operator.answer(a, b))
    }
  }
}

// The range of a `min` or a `max`. These never wrap, though blame goes through them, which may not
// fit the game's type.
pub inline fn extreme(operator: Operator, left: Range, right: Range) -> Range {
  require operator is :minimum | :maximum
  claim result.low == operator.answer(left.low, right.low)
  claim result.high == operator.answer(left.high, right.high)

  exact = of(operator, left, right)
  Range { low: Int(exact.low), high: Int(exact.high) }
}

fn product(left: Range, right: Range) -> Bounds {
  (a, b) = (i128(left.low) * right.low, i128(left.low) * right.high)
  (c, d) = (i128(left.high) * right.low, i128(left.high) * right.high)
  Bounds { low: min(min(a, b), min(c, d)), high: max(max(a, b), max(c, d)) }
}

fn quotient(top: Range, bottom: Range, rounding: Rounding) -> Bounds {
  if bottom.low < 0 {
    size = max(top.low.abs(), top.high.abs())
    return Bounds { low: -size, high: size }
  }

  (smallest, largest) = (max(bottom.low, 1), max(bottom.high, 1))
  Bounds {
    low: numbers.divide(top.low, if top.low < 0 { smallest } else { largest }, rounding),
    high: numbers.divide(top.high, if top.high < 0 { largest } else { smallest }, rounding),
  }
}

pub proof fn no_answer_escapes(operator: Operator, left: Range, right: Range, a: Value, b: Value) {
  require left.low <= a <= left.high, right.low <= b <= right.high

  claim if operator.exact(a, b) is some(answer) {
    of(operator, left, right).low <= answer <= of(operator, left, right).high
  }

  match operator {
    :multiply => product_is_inside(left, right, a, b)
    :divide(rounding) => if b != 0 {
      quotient_is_inside(left, right, a, b, numbers.divide(a, b, rounding), rounding)
    }
    else => {}
  }
}

proof fn product_is_inside(left: Range, right: Range, a: Value, b: Value) {
  require left.low <= a <= left.high, right.low <= b <= right.high

  claim product(left, right).low <= a * b <= product(left, right).high
}

proof fn quotient_is_inside(
  top: Range,
  bottom: Range,
  a: Value,
  b: Value,
  answer: Int,
  rounding: Rounding,
) {
  require top.low <= a <= top.high, bottom.low <= b <= bottom.high, b != 0
  require numbers.is_quotient(answer, a, b, rounding)

  claim quotient(top, bottom, rounding).low <= answer <= quotient(top, bottom, rounding).high
}

test "bounds are tight enough to be of use" {
  (stat, signed) = (Range { low: 1, high: 999 }, Range { low: -5, high: 3 })
  expect of(:subtract, stat, stat) == Bounds { low: -998, high: 998 }
  expect of(:multiply, stat, signed) == Bounds { low: -4995, high: 2997 }
  expect of(:divide(:up), stat, Range { low: 100, high: 200 }) == Bounds { low: 1, high: 10 }
  expect of(:divide(:down), stat, signed) == Bounds { low: -999, high: 999 }
  expect of(:minimum, stat, signed) == Bounds { low: -5, high: 3 }
}

test "no quotient escapes its bounds" (tops: [i8; 3], bottoms: [i8; 3], rounding: Rounding) {
  (a, b) = (tops.sorted(), bottoms.sorted())
  found = quotient(Range { low: a[0], high: a[2] }, Range { low: b[0], high: b[2] }, rounding)
  if b[1] != 0 {
    expect found.low <= numbers.divide(a[1], b[1], rounding) <= found.high
  }
}
