// Each bound at its edge, and then whole sweeps in which a gap's inputs could be called wrong.

import random
import ./answers { gap_at, indexes_in }
import ./calibration { Calibration, Inconsistent }
import ./endings { every_ending, short_runs }
import ./faults { deleting, first_ending_in, with_reference }
import ./samples {
  Lean, plain_sum, powers, spaced, sweep_at, sweep_by, units, weights_of, with_gap,
}

// With a step of 1 and a tolerance of 2. Position 2 has a width of 3 and a stride of 4, position 3
// has a margin of 3, and position 1 has neither a gap nor a margin.
fn bounds() -> GapBounds { GapBounds.new(weights_of([1.0, 2.0, 7.0, 8.0]), units(2.0)) }

test "any gap may put a reading off by its weight and the tolerance, on either side" {
  sign = each(1.0, -1.0)
  (code, bound) = each((u64(0b0011), 9.0), (0b0100, 9.0), (0b0101, 4.0))
  expect bounds().fits_widest_gap(code, units(sign * bound))
  expect not bounds().fits_widest_gap(code, units(sign * (bound + 0.001)))
}

test "a measured gap may put a reading off by its width and the tolerance" {
  sign = each(1.0, -1.0)
  (position, bound) = each((2, 5.0), (3, 2.0))
  expect bounds().fits_gap_at(position, units(sign * bound))
  expect not bounds().fits_gap_at(position, units(sign * (bound + 0.001)))
}

test "a reading could be good until it's the tolerance past the next code's sum" {
  (code, bound) = each((u64(0b0011), 6.0), (0b0100, -6.0), (0b0011, -3.0), (0b0001, 3.0))
  expect bounds().could_be_good(code, units(0.999 * bound))
  expect not bounds().could_be_good(code, units(bound))
}

test "a reading past an end of the range has no next code, so it isn't put back" {
  expect not bounds().could_be_good(0b1111, units(0.1))
  expect not bounds().could_be_good(0b0000, units(-0.1))
}

test "a fitted gap reaches half a step past the sum across it, if both of its runs are used" {
  (code, bound) = each((u64(0b0011), 4.5), (0b0100, -4.5))
  expect bounds().is_in_fitted_gap(code, units(0.999 * bound), every_ending)
  expect not bounds().is_in_fitted_gap(code, units(bound), every_ending)

  one_run = short_runs(4).without(each(:two_kept, :two_dropped), weights_of([1.0]))
  expect not bounds().is_in_fitted_gap(code, units(0.5 * bound), one_run)
  expect not bounds().is_in_fitted_gap(0b0001, units(0.5), every_ending)
}

test "a gap of over a step explains a reading at either end of the range" {
  code = each(u64(0b0100), 0b1011)
  expect bounds().is_in_end_gap(code, units(5.0))
  expect not bounds().is_in_end_gap(code, units(5.001))
  expect not bounds().is_in_end_gap(code ^ 0b1000, units(5.0))

  narrow = GapBounds.new(weights_of([1.0, 2.0, 5.0, 8.0]), units(2.0))
  expect not narrow.is_in_end_gap(code, units(2.5))
}

test "an input in a low gap isn't called wrong, even where the sweep would fit it" {
  // In so low a base, earlier decisions avoid the gap everywhere but at one end of the range.
  position = each(1, 2)
  readings = sweep_by(with_gap(powers(1.5, 13), position, 3.0), each(Lean.bottom, :top), 4500)
  expect Calibration.from_sweep_within(13, readings, units(2.0)) fails Inconsistent {}

  found = Calibration.from_sweep_within(
    13,
    with_reference(readings, first_ending_in(readings[2000..], 3, 2) + 2000, 1e6),
    units(5.0),
  )
  expect found.set_aside.size == 1 and gap_at(found, position) > 1.0
}

test "the advised tolerance doesn't list a gap's inputs to get a sweep past its refusal" {
  actual = weights_of([1.0, 1.7, 6.7, 10.0, 17.0, 29.0, 49.0, 83.0, 142.0, 241.0])
  readings = sweep_at(actual, :bottom, spaced(5800, 0.1))
  expect Calibration.from_sweep(10, readings) fails :unmeasured_gap(2)
  expect Calibration.from_sweep_within(10, readings, units(each(2.0, 3.0))) fails :unmeasured_gap(2)
}

test "a tolerance that's near a gap's errors neither lists its inputs nor lifts its refusal" {
  set_time_limit(120s)
  var rng = random.new(each(0..100))
  position = 1 + rng.below(2)
  var amounts = powers(1.7 + 0.25 * rng.float(), 10)
  for i in position + 1..10 { amounts[i] *= 1.5 }
  actual = with_gap(amounts, position, 2.5 + 2.5 * rng.float())
  clean = sweep_by(actual, Lean.all[rng.below(3)], 1500)

  var readings = copy clean
  wrong = rng.sample(List.filled_by(1500, i => i), 10 * rng.below(2))
  for index in wrong { readings[index].reference = units(1e5) }
  var is_refused = false
  _ = Calibration.from_sweep(10, deleting(readings, wrong)) catch _ { is_refused = true }

  // Few enough inputs are off by more than these that they could all be listed.
  half_band = (actual.step().to_float() - actual.margins()[position].to_float()) / 2.0
  for share in [0.85, 0.9, 0.95, 1.0, 1.05] {
    found = Calibration.from_sweep_within(10, readings, units(share * half_band)) catch _ {
      continue
    }

    expect not is_refused
    expect indexes_in(found).all(index => {
      beyond_sum = clean[index].reference.raw - plain_sum(actual, clean[index].code).raw
      wrong.has(index) or 0 <= beyond_sum < actual.step().raw
    })
  }
}
