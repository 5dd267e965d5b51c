import random
import ./answers { gap_at, indexes_in }
import ./faults { deleting, first_ending_in, with_reference }
import ./samples { Lean, powers, sweep_by, units, with_gap }

// Sweeps a converter that keeps whatever fits, in base 1.95 with a gap at one position.
fn lopsided_sweep(position: Int, width: F64, count: Int, lean: Lean = :bottom) -> List<Reading> {
  sweep_by(with_gap(powers(1.95, 10), position, width), lean, count)
}

test "a second fit sets aside the wrong readings that it uses, and none that are in the gap" {
  clean = lopsided_sweep(2, each(1.7, 3.0), 1500)

  // Both fits use the first ending, and only the second fit uses the other.
  index = first_ending_in(clean, 15, each(u64(0b1001), 0b1000))
  readings = with_reference(clean, index, each(-50.0, 4e9))
  found = Calibration.from_sweep_within(10, readings, units(each(1.0, 2.0, 10.0)))
  expect indexes_in(found) == [index]
  expect found.calibration == Calibration.from_sweep(10, deleting(readings, [index]))
  expect gap_at(found, 2) > 1.5
}

test "a wrong reading in a scattered run is set aside only if it would spoil the first fit" {
  clean = lopsided_sweep(2, 1.7, 1500)
  other = first_ending_in(clean, 7, 0b001)
  in_run = first_ending_in(clean, 7, 0b011)
  readings = with_reference(clean, other, 500.0)
  near = Calibration.from_sweep_within(10, with_reference(readings, in_run, 20.0), units(2.0))
  far = Calibration.from_sweep_within(10, with_reference(readings, in_run, 1e6), units(2.0))
  expect indexes_in(near) == [other] and indexes_in(far) == [other, in_run]
}

test "no reading that's set aside would have been left out anyway" {
  set_time_limit(120s)
  var rng = random.new(each(1, 2, 3))
  var readings = lopsided_sweep(2, each(1.7, 3.0), 1500, each(Lean.bottom, :top))
  wrong = rng.sample(List.filled_by(1500, i => i), 30)
  for index in wrong {
    readings[index].reference.raw += units(5.0 * 1.3.powi(rng.below(30))).raw
  }

  found = Calibration.from_sweep_within(10, readings, units(2.0))
  listed = indexes_in(found)
  expect gap_at(found, 2) > 1.0 and listed.all(index => wrong.has(index))
  expect found.calibration == Calibration.from_sweep(10, deleting(readings, listed))
  for index in listed {
    with_it = deleting(readings, listed.filter(other => other != index))
    expect (Calibration.from_sweep(10, with_it) catch _ { continue }) != found.calibration
  }
}

test "a gap that a sweep can't measure is still refused once the wrong readings are gone" {
  var readings = lopsided_sweep(1, 1.7, 1500)
  for index in 0..each(0, 20) { readings[70 * index].reference = units(1e6) }
  expect Calibration.from_sweep_within(10, readings, units(4.0)) fails :unmeasured_gap(1)
}
