// Why the kernels' shortcuts are exact.
part of rows

proof fn guess_is_close(a: i32, b: i32) {
  require b > 0, 0 <= a <= (max_guess + 1) * b

  spec near = F32(a).mul_add(F32.from_bits(u32.wrap(reciprocal_of(b))), 0.5)
  claim a / b <= small_lane(near) <= a / b + 1

  prove identical(F32.from_bits(u32.wrap(reciprocal_of(b))), 1.0 / F32(b))
  g = F32(a).mul_add(1.0 / F32(b), 0.5)
  prove F64(a) / F64(b) <= 1_048_578.0
  prove (F64(g) - F64(a) / F64(b) - 0.5).abs() <= 0.4
  prove F64(a / b) - 0.01 <= F64(a) / F64(b) <= F64(a / b) + 1.01
}

proof fn product_is_exact(divisor: Divisor, size: u32) {
  spec high = size * divisor.multiplier / (1 << 32)
  claim 0 <= high <= size
  claim (high + (size - high) / 2) / (1 << divisor.shift) == size / divisor.number

  (over, scale) = (divisor.number, 2 << divisor.shift)
  (one, by) = ((1 << 32) * scale, divisor.multiplier + (1 << 32))
  numbers.near_fraction_is_exact(size, over, size * by, one)
}

spec fn is_outside(answer: F64, number_type: NumberType) -> Bool {
  answer < F64(number_type.low) - 0.5 or answer > F64(number_type.high) + 0.5
}

// The answer in floats is outside the type just when the exact one is.
proof fn floats_tell(operator: Operator, a: i32, b: i32, number_type: NumberType) {
  spec (left, right) = (from_lane(a, number_type), from_lane(b, number_type))
  spec (x, y) = (to_float(a, order_key(number_type)), to_float(b, order_key(number_type)))
  spec fits = number_type.has(operator.answer(left, right))
  claim if number_type.has(left) and number_type.has(right) {
    match operator {
      :add => is_outside(x + y, number_type) != fits
      :subtract => is_outside(x - y, number_type) != fits
      :multiply => is_outside(x * y, number_type) != fits
      :divide(_) => right == 0 or is_outside(x / y, number_type) != fits
      :minimum | :maximum => fits
    }
  }

  prove x == F64(left) and y == F64(right)
  match operator {
    :add => near_answer_tells(x + y, left + right, number_type)
    :subtract => near_answer_tells(x - y, left - right, number_type)
    :multiply => product_tells(left, right, x, y, number_type)
    :divide(rounding) => if right != 0 and number_type.has(left) and number_type.has(right) {
      quotient_tells(left, right, x, y, rounding, number_type)
    }
    :minimum | :maximum => {}
  }
}

proof fn near_answer_tells(near: F64, exact: Int, number_type: NumberType) {
  require -(1 << 34) <= exact <= 1 << 34, (near - F64(exact)).abs() <= 0.01

  claim is_outside(near, number_type) != number_type.has(exact)
}

proof fn product_tells(a: Value, b: Value, x: F64, y: F64, number_type: NumberType) {
  require x == F64(a), y == F64(b)

  claim is_outside(x * y, number_type) != number_type.has(a * b)

  if -(1 << 33) <= a * b <= 1 << 33 {
    near_answer_tells(x * y, a * b, number_type)
  } else {
    large_product(max(a, -a), max(b, -b))
  }
}

proof fn large_product(a: Value, b: Value) {
  require a >= 0, b >= 0, a * b > 1 << 33

  claim F64(a) * F64(b) > 5e9
}

proof fn small_quotient(a: Value, b: Value) {
  require b >= 2 or b <= -2

  claim (F64(a) / F64(b)).abs() <= F64(a).abs() * 0.5 + 0.01
  claim if a >= 0 and b > 0 { F64(a) / F64(b) >= -0.01 }
}

// Only the lowest number of a signed type, divided by -1, is outside it.
proof fn quotient_tells(
  a: Value,
  b: Value,
  x: F64,
  y: F64,
  rounding: Rounding,
  number_type: NumberType,
) {
  require x == F64(a), y == F64(b), number_type.has(a), number_type.has(b), b != 0

  claim is_outside(x / y, number_type) != number_type.has(numbers.quotient(a, b, rounding))

  exact = numbers.quotient(a, b, rounding)
  if b == 1 or b == -1 {
    prove exact == a * b
    near_answer_tells(x / y, exact, number_type)
  } else {
    small_quotient(a, b)
    prove 2 * max(exact, -exact) <= max(a, -a) + 2
    prove not is_outside(x / y, number_type) by { cases number_type }
  }
}
