import sim
import ./bounds
import ./numbers { NumberType }
import ./rows

// Each number of bits is as likely as any other.
fn any_size(max_bits: Int) -> Int { Sim.below(1 << Sim.below(max_bits + 1)) }

fn any_value(number_type: NumberType, max_bits: Int) -> Value {
  number_type.wrap(sim.one_of([1, 1, 1, -1]) * any_size(max_bits))
}

// Both ends of the range, where the errors of a binary fraction are least and greatest, and then a
// run of neighbors and some scattered values between them.
fn values_of(range: Range) -> List<Value> {
  ends = List.filled_by(4 * row_size, k => {
    Value(
      if k < row_size {
        min(range.low + k, range.high)
      } else {
        max(range.high + row_size - k, range.low)
      }
    )
  })

  middle = range.low + range.size() / 2
  ends
    + List.filled_by(row_size, k => Value(min(middle + k, range.high)))
    + List.filled_by(row_size, k => Value(range.low + (k * 2_654_435_761) % range.size()))
}

// Adds each operation that a scale can take, and compares it with the plain arithmetic.
fn expect_exact(number_type: NumberType, input: Range, chain: [(Operator, Value)]) -> Scale {
  lanes = values_of(input).map(value => rows.to_lane(value))
  var scale = Scale(input), range = input, expected = values_of(input), out = copy lanes
  for (operator, number) in chain {
    answers = bounds.of(operator, range, Range.only(number)).within(number_type) else continue
    if answers.size() == 1 { continue }
    scale = scale.then(operator, number) else continue
    range = answers
    expected = expected.map(value => Value(operator.exact(value, number) else panic("no answer")))
    scale.apply(edit out, lanes, none)
    expect out == expected.map(value => rows.to_lane(value))
  }

  scale
}

test "a scale gives exactly what its operations do, one after another" (_run: u32) {
  for _ in 0..10 {
    number_type = sim.one_of([NumberType.int32, NumberType.uint32])
    low = any_value(number_type, 32)
    input = Range { low, high: min(low + any_size(32), number_type.high) }
    divide = Operator.divide(sim.one_of(Rounding.all))
    operators = [Operator.subtract, :multiply, :add, divide, :multiply, :maximum, :add, :minimum]
    chain = operators
      .filter(_ => Sim.below(4) > 0)
      .map(operator => (operator, any_value(number_type, sim.one_of([8, 8, 32]))))
    trace("{number_type.name} {input} {chain}")
    _ = expect_exact(number_type, input, chain)
  }
}

test "a division is a shift while that's exact, and a reciprocal for a wider range" {
  chain: List<(Operator, Value)> = [
    (:multiply, each(133, -133)),
    (:divide(each(Rounding.all)), 100),
  ]
  kinds = List.filled_by(
    40,
    n => expect_exact(:int32, Range { low: 5000, high: 6000 + 500 * n }, chain).division,
  )
  expect kinds[0] is :shift(_) and kinds[39] is :reciprocal(_, _)
}

test "a scale of a product is exact, in wide lanes and in narrow ones" {
  (times, over) = (each(1, 3, -133), each(1, 64, 100, 7001))
  (rounding, cap) = (each(Rounding.all), each(5000, 2_000_000_000))
  chain: List<(Operator, Value)> = [(:multiply, times), (:divide(rounding), over), (:minimum, cap)]
  var scale = Scale(Range { low: 0, high: 999 * 999 })
  for (operator, number) in chain { scale = scale.then(operator, number) else panic("no scale") }

  // A sheet of two rows, and a single row that stands for both.
  sheet = List.filled_by(2 * row_size, k => i32(999 - 7 * k))
  row = List.filled_by(row_size, k => i32(999 - k * k / 4))
  var wide = copy sheet, narrow = List.filled(sheet.size, u16(0))
  scale.apply(edit wide, sheet, row)
  scale.apply_narrow(edit narrow, row, sheet, -9)
  for k, lane in sheet {
    expected = min(numbers.divide(Int(lane) * row[k % row_size] * times, over, rounding), cap)
    expect wide[k] == expected and narrow[k] == u16.wrap(expected + 9)
  }
}
