test "a tie rounds up on both sides of zero" {
  expect Fixed { raw: one / 2 }.round() == 1
  expect Fixed { raw: one / 2 - 1 }.round() == 0
  expect Fixed { raw: -one / 2 }.round() == 0
  expect Fixed { raw: -one / 2 - 1 }.round() == -1
}

test "the ends of the range round without overflow" {
  expect Fixed { raw: Int.max_value() }.round() == 1 << 39
  expect Fixed { raw: Int.min_value() }.round() == -(1 << 39)
}

test "a whole number survives each conversion" (units: i32) {
  number = Fixed.whole(units)
  expect number.round() == units
  expect number.to_float() == F64(units)
  expect Fixed.from_float(F64(units)) == number
}

test "a float goes to the nearest Fixed, if there is one" {
  expect Fixed.from_float(1.8) == Fixed { raw: 30_198_989 }
  expect Fixed.from_float(each(1e12, -1e12, F64.infinity(), 0.0 / 0.0)) is none
}

expect "{Fixed { raw: -one * 5 / 4 }}" == "-1.250"
