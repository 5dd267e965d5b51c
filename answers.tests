// Helpers that get an answer from either kind of calibration.

import ./calibration { Calibration, NoiseGain, Screened }
import ./fixed { Fixed }
import ./readings { Reading }

// How the readings were taken.
pub type Source = sweep | forced_codes

pub fn calibrate(
  source: Source,
  positions: Int,
  readings: [Reading],
  limit: NoiseGain = 4.0,
) -> Calibration {
  match source {
    :sweep => Calibration.from_sweep(positions, readings, limit)
    :forced_codes => Calibration.from_forced_codes(positions, readings, limit)
  }
}

pub fn calibrate_within(
  source: Source,
  positions: Int,
  readings: [Reading],
  tolerance: Fixed,
) -> Screened {
  match source {
    :sweep => Calibration.from_sweep_within(positions, readings, tolerance)
    :forced_codes => Calibration.from_forced_codes_within(positions, readings, tolerance)
  }
}
