// The game's whole-number arithmetic: its integer types, its operators and its ways of rounding.

// A number that one of the integer types can hold.
pub type Value = Int where -2_147_483_648 <= it <= 4_294_967_295

pub table NumberType | low: Value     | high: Value {
  int8               | -128           | 127
  uint8              | 0              | 255
  int16              | -32_768        | 32_767
  uint16             | 0              | 65_535
  int32              | -2_147_483_648 | 2_147_483_647
  uint32             | 0              | 4_294_967_295
}

// `nearest` takes a half away from zero.
pub type Rounding = toward_zero | down | up | nearest

pub type Operator = add | subtract | multiply | divide(Rounding) | minimum | maximum

// A symbol comes before any shorter one that it starts with, since the parser tries them in order.
pub table Comparison | symbol: Str {
  at_most            | "<="
  at_least           | ">="
  less               | "<"
  greater            | ">"
  equal              | "=="
  unequal            | "!="
}

pub fn NumberType.holds(self, number: i128) -> Bool { @low <= number <= @high }

pub spec fn NumberType.has(self, number: Int) -> Bool { @low <= number <= @high }

pub spec fn NumberType.wrapped(self, exact: Int) -> Int {
  claim @has(result) by { cases self }
  claim (result == exact) == @has(exact) by { cases self }

  size = @high - @low + 1
  ((exact - @low) % size + size) % size + @low
}

// Returns what the game is left with when it stores `exact`.
pub fn NumberType.wrap(self, exact: i128) -> Value {
  claim @low <= result <= @high
  claim if @low <= exact <= @high { result == exact }
  claim (exact - result) % (@high - @low + 1) == 0
  claim result == @wrapped(exact)

  Int((exact - @low).floor_mod(@high - @low + 1)) + @low
}

// Says whether `quotient` is top / bottom, rounded that way, without doing any division.
pub spec fn is_quotient(quotient: Int, top: Int, bottom: Int, rounding: Rounding) -> Bool {
  (n, d) = if bottom < 0 { (-top, -bottom) } else { (top, bottom) }
  rest = n - quotient * d
  match rounding {
    :down => 0 <= rest < d
    :up => -d < rest <= 0
    :toward_zero => if n >= 0 { 0 <= rest < d } else { -d < rest <= 0 }
    :nearest => if n >= 0 { -d <= 2 * rest < d } else { -d < 2 * rest <= d }
  }
}

pub spec fn quotient(top: Int, bottom: Int, rounding: Rounding) -> Int {
  opaque

  require bottom != 0
  claim is_quotient(result, top, bottom, rounding)

  (n, d) = if bottom < 0 { (-top, -bottom) } else { (top, bottom) }
  match rounding {
    :down => if n >= 0 { n / d } else { -((d - 1 - n) / d) }
    :up => if n >= 0 { (n + d - 1) / d } else { -(-n / d) }
    :toward_zero => if n >= 0 { n / d } else { -(-n / d) }
    :nearest => if n >= 0 { (n + d / 2) / d } else { -((d / 2 - n) / d) }
  }
}

pub proof fn only_one_quotient(candidate: Int, top: Int, bottom: Int, rounding: Rounding) {
  require bottom != 0, is_quotient(candidate, top, bottom, rounding)

  claim candidate == quotient(top, bottom, rounding)
}

pub proof fn divides_by_size(top: Value, bottom: Value, rounding: Rounding) {
  require bottom > 0

  spec size = (max(top, -top) + rounding.bias(bottom, top < 0)) / bottom
  claim quotient(top, bottom, rounding) == if top < 0 { -size } else { size }
}

// Why dividing by a fixed number can be a multiplication and a shift. If `near / one` is at least
// `n / over`, and the error is under `1 / over`, they round down to the same.
pub proof fn near_fraction_is_exact(n: Int, over: Int, near: Int, one: Int) {
  require n >= 0, over > 0, one > 0, 0 <= near * over - n * one < one

  claim near >= 0 and near / one == n / over

  q = n / over

  // n / over is at least 1 / over short of the next whole number, so the error can't reach that.
  mul_monotonic(n + 1, (q + 1) * over, one)

  // So the near fraction is between the same two whole numbers.
  prove q * one <= near < (q + 1) * one
}

pub fn divide(top: Value, bottom: Value, rounding: Rounding) -> Int {
  require bottom != 0
  claim is_quotient(result, top, bottom, rounding)
  claim result == quotient(top, bottom, rounding)

  is_negative = (top < 0) != (bottom < 0)
  size = (top.abs() + rounding.bias(bottom.abs(), is_negative)) / bottom.abs()
  if is_negative { -size } else { size }
}

// Returns what to add to a dividend's size, so that dropping the remainder rounds this way.
pub fn Rounding.bias(self, divisor: Int, is_negative: Bool) -> Int {
  require divisor > 0

  match self {
    :toward_zero => 0
    :down => if is_negative { divisor - 1 } else { 0 }
    :up => if is_negative { 0 } else { divisor - 1 }
    :nearest => divisor / 2
  }
}

pub spec fn Operator.divides_by_zero(self, right: Int) -> Bool { self is :divide(_) and right == 0 }

// The answer in exact arithmetic. It means nothing for a division by zero.
pub spec fn Operator.answer(self, left: Int, right: Int) -> Int {
  match self {
    :add => left + right
    :subtract => left - right
    :multiply => left * right
    :divide(rounding) => if right == 0 { 0 } else { quotient(left, right, rounding) }
    :minimum => min(left, right)
    :maximum => max(left, right)
  }
}

// Returns the answer before it's wrapped, or none for a division by zero.
pub fn Operator.exact(self, left: Value, right: Value) -> i128? {
  claim (result is none) == @divides_by_zero(right)
  claim if result is some(exact) { exact == @answer(left, right) }

  match self {
    :add => i128(left) + right
    :subtract => i128(left) - right
    :multiply => i128(left) * right
    :divide(rounding) => if right == 0 { none } else { i128(divide(left, right, rounding)) }
    :minimum => i128(min(left, right))
    :maximum => i128(max(left, right))
  }
}

pub spec fn Comparison.is_true(self, left: Int, right: Int) -> Bool {
  if left < right {
    self is :less | :at_most | :unequal
  } else if left == right {
    self is :equal | :at_most | :at_least
  } else {
    self is :greater | :at_least | :unequal
  }
}

pub fn Comparison.holds(self, left: Int, right: Int) -> Bool {
  claim result == @is_true(left, right)

  match self {
    :at_most => left <= right
    :at_least => left >= right
    :less => left < right
    :greater => left > right
    :equal => left == right
    :unequal => left != right
  }
}

test "a number wraps as it does on a console" {
  expect NumberType.int16.wrap(32_768) == -32_768
  expect NumberType.uint8.wrap(-1) == 255
  expect NumberType.int8.wrap(200) == -56
  expect NumberType.uint16.wrap(70_000) == 4464
  expect NumberType.int32.wrap(2_147_483_648) == -2_147_483_648
  expect NumberType.uint32.wrap(i128(4_294_967_295) * 4_294_967_295) == 1
}

test "each way of rounding, on both sides of zero" {
  expect Rounding.all.map(rounding => divide(7, 2, rounding)) == [3, 3, 4, 4]
  expect Rounding.all.map(rounding => divide(-7, 2, rounding)) == [-3, -4, -3, -4]
  expect Rounding.all.map(rounding => divide(7, -3, rounding)) == [-2, -3, -2, -2]
  expect Rounding.all.map(rounding => divide(-6, -3, rounding)) == [2, 2, 2, 2]
  expect Operator.divide(:up).exact(1, 0) is none
}
