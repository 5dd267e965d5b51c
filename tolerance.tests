import ./samples { plain_sum, units, weights_of }

fn four_weights() -> Weights { weights_of([10.0, 18.0, 32.0, 58.0], offset: 100.0) }

// Exact readings that go round the codes below `codes`, again and again.
fn cycle(codes: Int, count: Int) -> List<Reading> {
  List.filled_by(count, i => Reading {
    code: u64(i % codes),
    reference: plain_sum(four_weights(), u64(i % codes)),
  })
}

fn with_reference(take readings: List<Reading>, index: Int, reference: F64) -> List<Reading> {
  readings[index].reference = units(reference)
  readings
}

fn code_8_at(references: [F64]) -> List<Reading> {
  references.map(reference => Reading { code: 8, reference: units(reference) })
}

fn forced(readings: [Reading], tolerance: F64, limit: NoiseGain = 4.0) -> Screened {
  Calibration.from_forced_codes_within(4, readings, units(tolerance), limit)
}

fn true_weights_but_for(index: Size, error: F64, readings_used: Size) -> Screened {
  Screened {
    calibration: Calibration { weights: four_weights(), readings_used, worst_error: units(0.0) },
    set_aside: [WrongReading { index, error: units(error) }],
  }
}

test "a reading is set aside only if the plain fit is further off than the tolerance" {
  readings = with_reference(cycle(16, 32), 5, 174.0)
  dragged = weights_of([12.0, 16.0, 34.0, 56.0], offset: 101.0)
  expect forced(readings, 27.0) == Screened {
    calibration: Calibration { weights: dragged, readings_used: 32, worst_error: units(27.0) },
    set_aside: [],
  }

  expect forced(readings, each(26.0, 0.0)) == true_weights_but_for(5, 32.0, readings_used: 31)
}

test "it takes twenty readings to set one aside" {
  readings = with_reference(cycle(16, 21), 5, -858.0)
  expect forced(readings, 1.0) == true_weights_but_for(5, -1000.0, readings_used: 20)
  expect forced(readings[..20], 1.0) fails Inconsistent {}

  two_wrong = with_reference(with_reference(cycle(16, 42), 5, -858.0), 9, 0.0)
  expect forced(two_wrong, 1.0).set_aside.map(wrong => Int(wrong.index)) == [5, 9]
  expect forced(two_wrong[..41], 1.0) fails Inconsistent {}
}

test "two measurements that disagree can't say which is right, and a third can" {
  expect forced(cycle(8, 32) + code_8_at([158.0, 258.0]), 1.0) fails Inconsistent {}
  expect forced(cycle(8, 32) + code_8_at([158.0, 258.0, 158.0]), 1.0)
    == true_weights_but_for(33, 100.0, readings_used: 34)

  // It makes no difference that one of the two would give an implausible weight.
  expect forced(
    cycle(8, 32) + code_8_at(each([158.0, 20.0], [20.0, 158.0])),
    1.0,
  ) fails Inconsistent {}
}

test "a weight that's measured once is accepted only if nothing is set aside" {
  readings = cycle(8, 32) + code_8_at([258.0])
  expect forced(readings, 1.0).calibration.weights.list()[3] == units(158.0)
  expect forced(with_reference(readings, 5, 174.0), 1.0) fails Inconsistent {}
}

test "stray bits, references out of range and indistinguishable weights are judged first" {
  readings = with_reference(cycle(16, 32), 5, 174.0)
  expect forced(readings + [Reading { code: 16, reference: units(100.0) }], 26.0) fails :stray_bits(
    32
  )
  expect forced(with_reference(readings, 7, 5e9), 26.0) fails :reference_too_large(7)

  tolerance = each(0.0, 1.0, 1e9)
  expect forced(cycle(8, 32), tolerance) fails :indistinguishable([3])
  expect forced(with_reference(cycle(8, 32), 5, 174.0), tolerance) fails :indistinguishable([3])
  expect forced([], tolerance) fails :indistinguishable([0, 1, 2, 3])
}

test "readings that agree get their own refusal, with or without a wrong one among them" {
  reference = each(142.0, 999.0)
  expect forced(with_reference(cycle(16, 32), 5, reference), 1.0, limit: 0.3) fails :uncertain([
    0, 1, 2, 3,
  ])
  expect forced(
    with_reference(cycle(8, 32), 5, reference) + code_8_at([90.0, 90.0]),
    1.0,
  ) fails :implausible(:not_positive(3))
}

test "the noise limit is on the remaining readings" {
  // With all 32, each weight has a gain of 0.354. Without one, it's 0.360.
  expect forced(cycle(16, 32), 1.0, limit: 0.357) succeeds
  expect forced(with_reference(cycle(16, 32), 5, 174.0), 1.0, limit: 0.357) fails :uncertain(_)
}

test "readings that don't agree are inconsistent, whatever else is wrong with their fit" {
  readings = with_reference(cycle(16, 20), 5, -858.0)
  expect Calibration.from_forced_codes(4, readings) fails :implausible(_)
  expect forced(readings, 1.0, limit: each(4.0, 0.1)) fails Inconsistent {}
  expect "{Inconsistent {}}".ends_with("check them or the tolerance")
}
