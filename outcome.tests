// The rules that an answer or a refusal has to keep, on examples.

import ./answers { gap_at, indexes_in }
import ./faults { with_reference }
import ./samples { exact_readings, ideal_sweep, units, weights_of }

fn four_weights() -> Weights { weights_of([10.0, 18.0, 32.0, 58.0], offset: 100.0) }

// Exact readings that go round the codes below `codes`, again and again.
fn cycle(codes: Int, count: Int) -> List<Reading> {
  exact_readings(four_weights(), List.filled_by(count, i => u64(i % codes)))
}

fn code_8_at(references: [F64]) -> List<Reading> {
  references.map(reference => Reading { code: 8, reference: units(reference) })
}

fn forced(readings: [Reading], tolerance: F64, limit: NoiseGain = 4.0) -> Screened {
  Calibration.from_forced_codes_within(4, readings, units(tolerance), limit)
}

fn true_weights_but_for(index: Size, error: F64, readings_used: Size) -> Screened {
  Screened {
    calibration: Calibration { weights: four_weights(), readings_used, worst_error: units(0.0) },
    set_aside: [WrongReading { index, error: units(error) }],
  }
}

test "a reading is set aside only if the plain fit is further off than the tolerance" {
  readings = with_reference(cycle(16, 32), 5, 174.0)
  dragged = weights_of([12.0, 16.0, 34.0, 56.0], offset: 101.0)
  expect forced(readings, 27.0) == Screened {
    calibration: Calibration { weights: dragged, readings_used: 32, worst_error: units(27.0) },
    set_aside: [],
  }

  expect forced(readings, each(26.0, 0.0)) == true_weights_but_for(5, 32.0, readings_used: 31)
}

test "the answer without a tolerance stands, even if a wrong reading makes its gap look narrower" {
  actual = weights_of([1.0, 1.8, 3.2, 9.0, 16.0, 29.0, 52.0, 94.0, 169.0, 304.0, 547.0, 985.0])
  readings = with_reference(ideal_sweep(actual, 2200.0, 8800), 6000, 0.0)
  plain = Calibration.from_sweep_within(12, readings, units(2.0))
  expect plain == Screened { calibration: Calibration.from_sweep(12, readings), set_aside: [] }
  expect plain.calibration.readings_used == 7274
  expect (plain.calibration.worst_error.to_float() - 1.056).abs() < 0.0005
  expect (gap_at(plain, 3) - 0.918).abs() < 0.0005

  tighter = Calibration.from_sweep_within(12, readings, units(1.0))
  expect indexes_in(tighter) == [6000] and tighter.calibration.readings_used == 5603
  expect (gap_at(tighter, 3) - 2.401).abs() < 0.0005
}

test "it takes twenty readings to set one aside" {
  readings = with_reference(cycle(16, 21), 5, -858.0)
  expect forced(readings, 1.0) == true_weights_but_for(5, -1000.0, readings_used: 20)
  expect forced(readings[..20], 1.0) fails Inconsistent {}

  two_wrong = with_reference(with_reference(cycle(16, 42), 5, -858.0), 9, 0.0)
  expect indexes_in(forced(two_wrong, 1.0)) == [5, 9]
  expect forced(two_wrong[..41], 1.0) fails Inconsistent {}
}

test "two measurements that disagree can't say which is right, and a third can" {
  expect forced(cycle(8, 32) + code_8_at([158.0, 258.0]), 1.0) fails Inconsistent {}
  expect forced(cycle(8, 32) + code_8_at([158.0, 258.0, 158.0]), 1.0)
    == true_weights_but_for(33, 100.0, readings_used: 34)

  // It makes no difference that one of the two would give an implausible weight.
  expect forced(
    cycle(8, 32) + code_8_at(each([158.0, 20.0], [20.0, 158.0])),
    1.0,
  ) fails Inconsistent {}
}

test "a weight that's measured once is accepted only if nothing is set aside" {
  readings = cycle(8, 32) + code_8_at([258.0])
  expect forced(readings, 1.0).calibration.weights.list()[3] == units(158.0)
  expect forced(with_reference(readings, 5, 174.0), 1.0) fails Inconsistent {}
}

test "a sweep counts only the readings in its final fit as witnesses" {
  // Of these 28 readings, one is wrong and seven end in three equal decisions.
  readings = with_reference(cycle(16, 28), 5, -858.0)
  expect Calibration.from_sweep_within(4, readings, units(1.0))
    == true_weights_but_for(5, -1000.0, readings_used: 20)
  expect Calibration.from_sweep_within(4, readings[..27], units(1.0)) fails Inconsistent {}

  // Code 8 is left out, so only one reading that's fitted keeps position 3.
  lone = with_reference(cycle(8, 64), 5, -858.0) + code_8_at([158.0, 158.0]) + cycle(16, 10)[9..]
  expect Calibration.from_sweep_within(4, lone, units(1.0)) fails Inconsistent {}
  expect indexes_in(Calibration.from_sweep_within(4, lone + cycle(16, 10)[9..], units(1.0))) == [5]
}

test "stray bits, references out of range and indistinguishable weights are judged first" {
  readings = with_reference(cycle(16, 32), 5, 174.0)
  expect forced(readings + [Reading { code: 16, reference: units(100.0) }], 26.0) fails :stray_bits(
    32
  )
  expect forced(with_reference(readings, 7, 5e9), 26.0) fails :reference_too_large(7)

  tolerance = each(0.0, 1.0, 1e9)
  expect forced(cycle(8, 32), tolerance) fails :indistinguishable([3])
  expect forced(with_reference(cycle(8, 32), 5, 174.0), tolerance) fails :indistinguishable([3])
  expect forced([], tolerance) fails :indistinguishable([0, 1, 2, 3])
}

test "readings that agree get their own refusal, with or without a wrong one among them" {
  reference = each(142.0, 999.0)
  expect forced(with_reference(cycle(16, 32), 5, reference), 1.0, limit: 0.3) fails :uncertain([
    0, 1, 2, 3,
  ])
  expect forced(
    with_reference(cycle(8, 32), 5, reference) + code_8_at([90.0, 90.0]),
    1.0,
  ) fails :implausible(:not_positive(3))
}

test "the noise limit is on the remaining readings" {
  // With all 32, each weight has a gain of 0.354. Without one, it's 0.360.
  expect forced(cycle(16, 32), 1.0, limit: 0.357) succeeds
  expect forced(with_reference(cycle(16, 32), 5, 174.0), 1.0, limit: 0.357) fails :uncertain(_)
}

test "readings that don't agree are inconsistent, whatever else is wrong with their fit" {
  readings = with_reference(cycle(16, 20), 5, -858.0)
  expect Calibration.from_forced_codes(4, readings) fails :implausible(_)
  expect forced(readings, 1.0, limit: each(4.0, 0.1)) fails Inconsistent {}
  expect "{Inconsistent {}}".ends_with("check them or the tolerance")
}
