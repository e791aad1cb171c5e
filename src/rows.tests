// The numbers of a type around which arithmetic tends to go wrong.
fn edges(number_type: NumberType) -> List<Value> {
  var found = List<Value>()
  for size in [0, 3, 7, 100, 128, 256, 32_768, 46_341, 65_536, max_small, 1 << 31, 1 << 32] {
    for near in size - 2..=size + 1 {
      for number in [near, -near] {
        if number_type.holds(number) { found.push_unique(number) }
      }
    }
  }

  found
}

fn row_of(value: Value) -> [i32; row_size] { [to_lane(value); row_size] }

// Returns the quotients from each way of dividing that may be used for these numbers.
fn quotients(top: Value, bottom: Value, rounding: Rounding, number_type: NumberType) -> List<i32> {
  (a, b) = (row_of(top), row_of(bottom))
  var out = row_of(0), found = List<i32>()
  divide_large(edit out, a, b, rounding, number_type)
  found.push(out[0])
  if top.abs() <= max_small and bottom.abs() <= max_small {
    divide_small(edit out, a, b, rounding)
    found.push(out[0])
  }

  if can_guess(Range.only(top), Range.only(bottom)) {
    var reciprocals = row_of(0)
    reciprocal(edit reciprocals, b)
    divide_by_guess(edit out, a, b, reciprocals, rounding)
    found.push(out[0])
  }

  if bottom >= 2 and Divisor(bottom, rounding).can_divide(top) {
    for may_be_negative in [top < 0, number_type is :int32] {
      divide_by(edit out, a, Divisor(bottom, rounding), may_be_negative)
      found.push(out[0])
    }
  }

  found
}

fn expect_exact_division(top: Value, bottom: Value, number_type: NumberType) {
  for rounding in Rounding.all {
    for lane in quotients(top, bottom, rounding, number_type) {
      if bottom != 0 {
        expect lane == i32.wrap(numbers.divide(top, bottom, rounding))
      }
    }
  }
}

test "every way of dividing is exact at the edges" {
  number_type = each(NumberType.int32, NumberType.uint32)
  for top in edges(number_type) {
    for bottom in edges(number_type) { expect_exact_division(top, bottom, number_type) }
  }
}

test "every way of dividing is exact beside a whole number or a half" (seed: u32, bits: u8) {
  limit = each(max_small, 1 << 30, (1 << 31) - 1, (1 << 32) - 1)
  bottom = 1 + ((Int(seed *% 2_654_435_761) % limit) >> Int(bits % 32))
  for halves in [1, limit / bottom, 2 * limit / bottom - 1, 2 * limit / bottom] {
    for top in halves * bottom / 2 - 1..=min(halves * bottom / 2 + 1, limit) {
      if top >= 0 { expect_exact_division(top, bottom, :uint32) }
      if limit < 1 << 31 { expect_exact_division(-top, bottom, :int32) }
    }
  }
}

// A float's error is likeliest to change an answer when the quotient is as large as it can be, and
// is beside a whole number or a half. A row tries 64 divisors at once.
test "the float divisions are exact for a run of divisors, with the largest dividends" (seed: u32) {
  (limit, number_type) = each(
    (max_small, NumberType.int32),
    ((1 << 31) - 1, NumberType.int32),
    ((1 << 32) - 1, NumberType.uint32),
  )
  first = 1 + ((Int(seed *% 2_654_435_761) % (limit - row_size)) >> Int(seed % 22))
  signs = if number_type is :int32 {
    [(1, 1), (1, -1), (-1, 1), (-1, -1)][seed % 4]
  } else {
    (1, 1)
  }

  bottoms = List.filled_by(row_size, k => Value(signs.1 * (first + k)))
  var out = row_of(0)
  for rounding in Rounding.all {
    for halves_less in 0..2 {
      for offset in -1..=1 {
        tops = bottoms.map(bottom => {
          top = (2 * limit / bottom.abs() - halves_less) * bottom.abs() / 2 + offset
          Value(signs.0 * top.clamp(0, limit))
        })

        (a, b) = (tops.map(to_lane), bottoms.map(to_lane))
        if limit == max_small {
          divide_small(edit out, a, b, rounding)
        } else {
          divide_large(edit out, a, b, rounding, number_type)
        }

        for k in 0..row_size {
          expect out[k] == to_lane(numbers.divide(tops[k], bottoms[k], rounding))
        }
      }
    }
  }
}

test "an overflow is blamed exactly when the answer doesn't fit" {
  number_type = each(NumberType.all)
  operator = each(Operator.add, Operator.subtract, Operator.multiply, Operator.divide(:up))
  values = edges(number_type)
  var right = values.map(value => to_lane(value))
  right.grow_to(values.size.round_up(row_size), 0)
  for value in values {
    var blame = List.filled(right.size, i32(0))
    blame_overflow(edit blame, 5, operator, row_of(value), right, number_type)
    for k, other in values {
      if operator.exact(value, other) is some(exact) {
        expect blame[k] == if number_type.holds(exact) { no_blame } else { 5 }
      }
    }
  }
}

test "lanes wrap and compare as their numbers do" {
  number_type = each(NumberType.all)
  var out = row_of(0)
  for value in edges(:int32) {
    wrap(edit out, row_of(value), number_type)
    expect from_lane(out[0], number_type) == number_type.wrap(value)
  }

  for value in edges(number_type) {
    choose(
      edit out,
      :less,
      row_of(value),
      row_of(100),
      row_of(-1),
      row_of(0),
      order_key(number_type),
    )
    expect (out[0] == -1) == (value < 100)
  }
}
