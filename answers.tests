// Helpers that get an answer from either kind of calibration, and read or check it.

import ./calibration { Calibration, NoiseGain, Screened }
import ./faults { deleting }
import ./fixed { Fixed }
import ./readings { Reading }
import ./samples { plain_sum }

// How the readings were taken.
pub type Source = sweep | forced_codes

pub fn calibrate(
  source: Source,
  positions: Int,
  readings: [Reading],
  limit: NoiseGain = 4.0,
) -> Calibration {
  match source {
    :sweep => Calibration.from_sweep(positions, readings, limit)
    :forced_codes => Calibration.from_forced_codes(positions, readings, limit)
  }
}

pub fn calibrate_within(
  source: Source,
  positions: Int,
  readings: [Reading],
  tolerance: Fixed,
) -> Screened {
  match source {
    :sweep => Calibration.from_sweep_within(positions, readings, tolerance)
    :forced_codes => Calibration.from_forced_codes_within(positions, readings, tolerance)
  }
}

pub fn indexes_in(found: Screened) -> List<Int> { found.set_aside.map(wrong => Int(wrong.index)) }

// The width of the gap that an answer shows at this position, or zero.
pub fn gap_at(found: Screened, position: Int) -> F64 {
  gap = found.calibration.weights.gaps().first_where(gap => gap.position == position)
    else return 0.0
  gap.width.to_float()
}

// Checks an answer against the rules, by calling without a tolerance and adding up weights.
pub fn expect_rules_kept(found: Screened, source: Source, readings: [Reading], tolerance: Fixed) {
  learned = found.calibration.weights
  listed = indexes_in(found)
  expect listed.size.all_below(i => i == 0 or listed[i - 1] < listed[i])
  expect found.calibration == calibrate(source, learned.positions(), deleting(readings, listed))
  expect found.calibration.worst_error <= tolerance
  expect 20 * listed.size <= found.calibration.readings_used
  for wrong in found.set_aside {
    reading = readings[wrong.index]
    expect wrong.error.raw == reading.reference.raw - plain_sum(learned, reading.code).raw
    expect wrong.error.raw.abs() > tolerance.raw
    expect source is :forced_codes or 0 < reading.code & 15 < 15
  }
}
