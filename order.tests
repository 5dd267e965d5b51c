import ./samples { units }

fn ramp_of(codes: [u64]) -> List<Reading> {
  List.filled_by(codes.size, i => Reading { code: codes[i], reference: units(F64(i)) })
}

test "a rise leaves out the codes that are out of order, and keeps repeats" {
  readings = ramp_of([1, 9, 2, 2, 0, 3, 7, 7, 4, 5, 6])
  expect longest_rise(readings).map(reading => reading.code) == [1, 2, 2, 3, 4, 5, 6]
  expect longest_rise(readings.reversed()) == longest_rise(readings)
  expect longest_rise([]).is_empty()
}

test "no other choice of readings rises for longer" (codes: [u8; 8]) {
  readings = ramp_of(codes.map(code => u64(code % 5)))
  rise = longest_rise(readings)
  expect rise.all(reading => readings.has(reading))
  expect rise.map(reading => reading.code).is_sorted()
  expect 256.all_below(chosen => {
    others = readings.filter(reading => (chosen >> reading.reference.round()) & 1 == 1)
    others.size <= rise.size or not others.map(reading => reading.code).is_sorted()
  })
}
