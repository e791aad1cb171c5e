// Why a scale's fixed-point division is exact.
part of scale

// `below` is any number that's no more than the quotient.
proof fn rounds_down_after_adding(
  top: Int,
  divisor: Int,
  rounding: Rounding,
  added: Int,
  below: Int,
) {
  require 0 < divisor < max_term, top + added >= below * divisor
  require (top >= 0 and added == rounding.bias(divisor, false))
    or (top <= 0 and added == divisor - 1 - rounding.bias(divisor, true))

  claim numbers.quotient(top, divisor, rounding)
    == below + (top + added - below * divisor) / divisor
}

proof fn in_lowest_terms(whole: Int, rest: Int, over: Int, common: Int) {
  require over > 0, common > 0, rest >= 0, whole * common + rest >= 0

  claim whole + rest / common >= 0
  claim (whole * common + rest) / (over * common) == (whole + rest / common) / over
}

proof fn quotient_is_monotonic(less: Int, more: Int, divisor: Int, rounding: Rounding) {
  require less <= more, divisor > 0

  claim numbers.quotient(less, divisor, rounding) <= numbers.quotient(more, divisor, rounding)
}

proof fn shift_is_exact(
  t: Int,
  width: Int,
  times: Int,
  plus: Int,
  over: Int,
  near_times: Int,
  near_plus: Int,
  one: Int,
  largest: Int,
) {
  require 0 <= t <= width, over > 0, one > 0, 0 <= t * times + plus <= largest
  require near_times * over >= times * one, near_plus * over >= plus * one
  require (near_times * over - times * one) * width + (near_plus * over - plus * one) < one
  require (largest / over + 1) * one <= 1 << 32

  claim 0 <= t * near_times + near_plus <= u32.max_value()
  claim (t * near_times + near_plus) / one == (t * times + plus) / over

  (n, near) = (t * times + plus, t * near_times + near_plus)
  numbers.near_fraction_is_exact(n, over, near, one)
}

proof fn reciprocal_is_exact(n: Int, over: Int, by: u32, shift: Shift) {
  require 0 <= n < max_term, 0 < over <= 2 << shift
  require (by - 1) * over < (1 << 32) * (1 << shift) <= by * over

  claim Division.reciprocal(by, shift).of(n) == n / over

  one = (1 << 32) * (1 << shift)
  numbers.near_fraction_is_exact(n, over, n * by, one)
}

// What the lanes work out, in arithmetic that wraps.

spec fn Scale.lane_start(self, bits: i32) -> u32 {
  times = u32.wrap(@times)
  u32.wrap(bits) *% times +% (u32.wrap(@plus) -% u32.wrap(@input.low) *% times)
}

spec fn high_half(n: u32, reciprocal: u32?) -> u32 {
  if reciprocal is some(by) { u32((u64(n) * u64(by)) >> 32) } else { n }
}

spec fn Division.of_lane(self, n: u32) -> u32 {
  match self {
    :by_one => n
    :shift(shift) => n >> shift
    :reciprocal(by, shift) => high_half(n, by) >> shift
  }
}

spec fn Scale.lane_answer(self, bits: i32, origin: Value) -> u32 {
  min(max(@division.of_lane(@lane_start(bits)), @least), @most) +% u32.wrap(@base - origin)
}

proof fn lane_is_exact(scale: Scale, bits: i32, origin: Value) {
  claim if scale.input.has(scale.number_in(bits)) {
    scale.lane_answer(bits, origin) == u32.wrap(scale.answer(scale.number_in(bits)) - origin)
  }

  x = scale.number_in(bits)
  if scale.input.has(x) {
    prove 0 <= scale.start(x) <= u32.max_value()
    prove scale.lane_start(bits) == u32.wrap(scale.start(x))
    prove scale.division.of_lane(scale.lane_start(bits)) == scale.division.of(scale.start(x))
  }
}
