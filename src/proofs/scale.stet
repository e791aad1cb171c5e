// Why a scale's fixed-point division is exact.
part of scale

// `below` is any number that's no more than the quotient.
proof fn rounds_down_after_adding(
  top: Int,
  divisor: Int,
  rounding: Rounding,
  added: Int,
  below: Int,
) {
  require 0 < divisor < max_term, top + added >= below * divisor
  require (top >= 0 and added == rounding.bias(divisor, false))
    or (top <= 0 and added == divisor - 1 - rounding.bias(divisor, true))

  claim numbers.quotient(top, divisor, rounding)
    == below + (top + added - below * divisor) / divisor

  q = below + (top + added - below * divisor) / divisor
  prove 0 <= top + added - q * divisor < divisor
  prove if top == 0 { q == 0 }
  numbers.only_one_quotient(q, top, divisor, rounding)
}

proof fn in_lowest_terms(whole: Int, rest: Int, over: Int, common: Int) {
  require over > 0, common > 0, rest >= 0, whole * common + rest >= 0

  claim whole + rest / common >= 0
  claim (whole * common + rest) / (over * common) == (whole + rest / common) / over

  n = whole + rest / common
  prove n * common <= whole * common + rest < (n + 1) * common
  prove n >= 0
  q = n / over
  mul_monotonic(q * over, n, common)
  mul_monotonic(n + 1, (q + 1) * over, common)
  prove q * (over * common) <= whole * common + rest < (q + 1) * (over * common)
}

proof fn quotient_is_monotonic(less: Int, more: Int, divisor: Int, rounding: Rounding) {
  require less <= more, divisor > 0

  claim numbers.quotient(less, divisor, rounding) <= numbers.quotient(more, divisor, rounding)
}

proof fn shift_is_exact(
  t: Int,
  width: Int,
  times: Int,
  plus: Int,
  over: Int,
  near_times: Int,
  near_plus: Int,
  one: Int,
  largest: Int,
) {
  require 0 <= t <= width, over > 0, one > 0, 0 <= t * times + plus <= largest
  require near_times * over >= times * one, near_plus * over >= plus * one
  require (near_times * over - times * one) * width + (near_plus * over - plus * one) < one
  require (largest / over + 1) * one <= 1 << 32

  claim 0 <= t * near_times + near_plus <= u32.max_value()
  claim (t * near_times + near_plus) / one == (t * times + plus) / over

  (n, near) = (t * times + plus, t * near_times + near_plus)
  mul_nonnegative(t, near_times * over - times * one)
  mul_monotonic(t, width, near_times * over - times * one)
  numbers.near_fraction_is_exact(n, over, near, one)
  prove n / over <= largest / over
  mul_monotonic(near / one + 1, largest / over + 1, one)
}

proof fn reciprocal_is_exact(n: Int, over: Int, by: u32, shift: Shift) {
  require 0 <= n < max_term, 0 < over <= 2 << shift
  require (by - 1) * over < (1 << 32) * (1 << shift) <= by * over

  claim Division.reciprocal(by, shift).of(n) == n / over

  one = (1 << 32) * (1 << shift)
  mul_nonnegative(n, by * over - one)
  mul_monotonic(by * over - one, 2 * (1 << shift), n)
  mul_monotonic(n + 1, max_term, 2 * (1 << shift))
  numbers.near_fraction_is_exact(n, over, n * by, one)
  in_lowest_terms(0, n * by, 1 << shift, 1 << 32)
}
