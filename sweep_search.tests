import random
import ./answers { expect_rules_kept, gap_at, indexes_in }
import ./faults { Fault, deleting, spoil, two_percent_of, with_reference }
import ./samples {
  Lean, ideal_sweep, powers, spaced, sweep_at, sweep_by, units, weights_of, with_gap,
}

// Sweeps 14 positions in base 1.8 from 0 to 4,999, with one weight `scale` times its label.
fn ramp(position: Int = 0, scale: F64 = 1.0) -> List<Reading> {
  var amounts = Weights.geometric(14, units(1.8)).list()
  amounts[position] = units(amounts[position].to_float() * scale)
  ideal_sweep(Weights.new(amounts), 5000.0, 5000)
}

fn flipped(take readings: List<Reading>) -> List<Reading> {
  for index in 50..5000 by 100 { readings[index].code ^= 1 << 13 }
  readings
}

fn flips_other_than(spared: [Int]) -> List<Int> {
  List.filled_by(50, i => 50 + 100 * i).filter(index => not spared.has(index))
}

fn swept(readings: [Reading], tolerance: F64) -> Screened {
  Calibration.from_sweep_within(14, readings, units(tolerance))
}

// The sensor has a gap of 2 at position 2, and reading 600 has its top bit flipped.
fn gapped_sweep_with_one_flip() -> List<Reading> {
  actual = weights_of([1.0, 1.8, 5.8, 5.8, 10.5, 19.0, 34.0, 61.0, 110.0, 198.0, 357.0, 643.0])
  var readings = ideal_sweep(actual, 1425.0, 5700)
  readings[600].code ^= 1 << 11
  readings
}

// Checks that a tolerance does as well as deleting the wrong readings by hand, if that gives an
// answer that's well within it and can spare any reading.
fn expect_found_as_by_hand(positions: Int, readings: [Reading], wrong: [Int], tolerance: Fixed) {
  good = deleting(readings, wrong)
  by_hand = fit_sweep(positions, good, 4.0) catch _ { return }
  if by_hand.unmeasured_gap() is not none
      or 2 * by_hand.calibration.worst_error.raw > tolerance.raw {
    return
  }

  if not can_spare_any(positions, good.filter(reading => by_hand.used.has(reading.code))) { return }

  found = Calibration.from_sweep_within(positions, readings, tolerance)
  expect_rules_kept(found, :sweep, readings, tolerance)
  expect indexes_in(found).all(index => wrong.has(index))
}

test "a sweep sets aside a wrong reference, but no input that's past the end of its range" {
  plain = Calibration.from_sweep(14, ramp())
  expect plain.readings_used == 4286
  expect swept(ramp(), 2.0) == Screened { calibration: plain, set_aside: [] }

  found = swept(with_reference(ramp(), 1000, 4e9), 2.0)
  expect indexes_in(found) == [1000] and found.calibration.readings_used == 4285
  expect swept(ramp(), 0.1) fails Inconsistent {}
}

test "flipped bits that would pass for a gap are set aside" {
  expect Calibration.from_sweep(14, flipped(ramp())) fails :unmeasured_gap(3)

  found = swept(flipped(ramp()), 2.0)
  expect indexes_in(found)
    == flips_other_than([850, 1150, 1950, 2450, 2750, 3550, 4250, 4750, 4850, 4950])
  expect (found.set_aside[0].error.to_float() + 2082.4).abs() < 0.05
  expect found.calibration.readings_used == 4246
  expect (found.calibration.worst_error.to_float() - 0.55).abs() < 0.005
}

test "an input in a wide gap isn't called wrong" {
  found = swept(flipped(ramp(9, 1.4)), 2.0)
  expect found.set_aside.size == 39 and indexes_in(found).all(index => index % 100 == 50)
  expect found.calibration.readings_used == 3895
  expect (gap_at(found, 9) - 30.7).abs() < 0.05
}

test "setting readings aside doesn't hide a low gap" {
  found = swept(flipped(ramp(2, 1.7)), 2.0)
  expect indexes_in(found) == flips_other_than([4750, 4850, 4950])
  expect found.calibration.readings_used == 4639
  expect (gap_at(found, 2) - 0.46).abs() < 0.01
  expect (Calibration.from_sweep(14, ramp(2, 1.7)).weights.margins()[2].to_float() + 0.46).abs()
    < 0.01
}

test "a flipped bit that gets a sweep refused for an unmeasured gap is set aside" {
  readings = gapped_sweep_with_one_flip()
  expect Calibration.from_sweep(12, readings) fails :unmeasured_gap(2)

  found = Calibration.from_sweep_within(12, readings, units(each(2.0, 5.0, 20.0)))
  expect indexes_in(found) == [600] and (found.set_aside[0].error.to_float() + 643.02).abs() < 0.005
  expect found.calibration.readings_used == 5695
  expect (found.calibration.worst_error.to_float() - 1.150).abs() < 0.0005
  expect (gap_at(found, 2) - 0.523).abs() < 0.0005
}

test "reversing a sweep changes a wrong reading's index, and not the calibration" {
  readings = gapped_sweep_with_one_flip()
  found = Calibration.from_sweep_within(12, readings.reversed(), units(2.0))
  expect indexes_in(found) == [5099]
  expect found.calibration == Calibration.from_sweep_within(12, readings, units(2.0)).calibration
}

test "one wrong reading doesn't get a sweep with a low gap refused" {
  set_time_limit(120s)
  var rng = random.new(each(0..100))
  position = 1 + rng.below(3)
  base = 1.55 + 0.4 * rng.float()
  actual = with_gap(powers(base, 11), position, 1.0 + 4.0 * rng.float())
  clean = sweep_by(actual, Lean.all[rng.below(3)], 1500)

  for _ in 0..6 {
    var readings = copy clean
    index = rng.below(1500)
    readings[index].code ^= 1 << 10
    expect_found_as_by_hand(11, readings, [index], units(if rng.chance(0.5) { 2.0 } else { 5.0 }))
  }
}

test "a burst of stuck codes is set aside from a sweep in a low base" {
  var readings = sweep_at(Weights.geometric(18, units(1.5)), :bottom, spaced(5000, 0.591))
  stuck = List.filled_by(100, i => 4000 + i)
  for index in stuck { readings[index].code = 158_995 }

  found = Calibration.from_sweep_within(18, readings, units(5.0))
  expect indexes_in(found) == stuck
  expect found.set_aside.all(wrong => wrong.error.to_float().abs() > 700.0)
  expect found.calibration.readings_used == 2830
  expect (found.calibration.worst_error.to_float() - 0.528).abs() < 0.0005
}

test "2% of wrong codes are set aside from a sweep in a low base, wherever it decides" {
  set_time_limit(120s)
  var rng = random.new(each(0..60))
  actual = Weights.geometric(16, units(1.47 + 0.04 * rng.float()))
  var readings = sweep_by(actual, Lean.all[rng.below(3)], 2500)

  wrong = two_percent_of(2500, is_burst: rng.chance(0.5), edit rng)
  fault = [Fault.stuck, :stuck, :garbled, :one_bit_flips, :any_bit_flips][rng.below(5)]
  spoil(edit readings, wrong, fault, 16, edit rng)
  expect_found_as_by_hand(16, readings, wrong, units(2.0))
}

test "flips of an oversized weight's bit are set aside, though few good readings keep it" {
  var readings = ramp(3, 1.9)
  for index in 50..5000 by 100 { readings[index].code ^= 1 << 3 }

  found = swept(readings, each(2.0, 4.0))
  expect indexes_in(found) == flips_other_than([]).filter(index => 0 < readings[index].code & 7 < 7)
  expect found.set_aside.size == 16 and indexes_in(found)[..2] == [50, 450]
  expect found.calibration.readings_used == 1598
  expect (found.calibration.worst_error.to_float() - 0.558).abs() < 0.0005
  expect (gap_at(found, 3) - 4.94).abs() < 0.005
}

test "flips of an oversized weight's bit don't get a sweep refused as implausible" {
  set_time_limit(120s)
  var rng = random.new(each(0..100))
  position = 3 + rng.below(3)
  base = 1.6 + 0.25 * rng.float()
  var amounts = powers(base, 13)
  amounts[position] *= 1.6 + 0.6 * rng.float()
  var readings = ideal_sweep(weights_of(amounts), amounts.sum(), 2500)
  wrong = two_percent_of(2500, is_burst: rng.chance(0.5), edit rng)
  for index in wrong { readings[index].code ^= u64(1) << position }
  expect_found_as_by_hand(13, readings, wrong, units(2.0))
}
