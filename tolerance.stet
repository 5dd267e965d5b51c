// The calls that take a tolerance, and the rules that they claim. sweep_search.stet and
// forced_search.stet say in what order each looks for wrong readings, and outcome.stet checks what
// they find.
//
// These calls have types of their own, because a new field in Calibration or a new case in Refusal
// would stop a program that names them all from building.

part of calibration

// How far a reading may be from its code's sum, in the references' unit.
pub type Tolerance = Fixed where it.raw >= 0

// `error` is the reading's reference, less the exact sum for its code under the weights returned.
pub data WrongReading { index: Size, error: Fixed }

// The readings that were set aside, lowest index first, and the calibration of all the others.
pub data Screened { calibration: Calibration, set_aside: List<WrongReading> }

// The readings don't agree to within the tolerance, and no few could be singled out as wrong.
pub data Inconsistent {}

pub Inconsistent is Shown {
  fn text(self) -> Text {
    "the readings are inconsistent, so check them or the tolerance"
  }
}

// Like `from_sweep`, but sets aside and lists the readings that are further off than `tolerance`,
// unless the sweep would leave them out anyway.
pub fn Calibration.from_sweep_within(
  positions: PositionCount,
  readings: [Reading],
  tolerance: Tolerance,
  max_noise_gain: NoiseGain = default_max_noise_gain,
) -> Screened fails Refusal | Inconsistent {
  claim if succeeds { result.lists_wrong_readings(readings, tolerance) }
  claim if succeeds {
    Method.sweep.calibrate(positions, result.remaining_of(readings), max_noise_gain) returns same
      and same == result.calibration
  }

  claim if succeeds {
    any used: Endings {
      result.rests_on(used.select(result.remaining_of(readings)), tolerance)
    }
  }

  claim if succeeds {
    every wrong in result.set_aside { 0b0000 < readings[wrong.index].code & 15 < 0b1111 }
  }

  claim if Calibration.from_sweep(positions, readings, max_noise_gain) returns usual
      and usual.worst_error <= tolerance {
    succeeds and result.calibration == usual and result.set_aside.is_empty()
  }

  claim (fails :stray_bits(_) | :reference_too_large(_)) == not are_valid(readings, positions)
  claim (fails :indistinguishable(_))
    == (are_valid(readings, positions)
      and not can_distinguish(endings.short_runs(positions).select(readings), positions))

  job = Job { method: :sweep, positions, readings, tolerance, max_noise_gain }
  job.screen_sweep().into_answer()
}

// The same for `from_forced_codes`.
pub fn Calibration.from_forced_codes_within(
  positions: PositionCount,
  readings: [Reading],
  tolerance: Tolerance,
  max_noise_gain: NoiseGain = default_max_noise_gain,
) -> Screened fails Refusal | Inconsistent {
  claim if succeeds { result.lists_wrong_readings(readings, tolerance) }
  claim if succeeds {
    Method.forced_codes.calibrate(
      positions,
      result.remaining_of(readings),
      max_noise_gain,
    ) returns same and same == result.calibration
  }

  claim if succeeds { result.rests_on(result.remaining_of(readings), tolerance) }
  claim if Calibration.from_forced_codes(positions, readings, max_noise_gain) returns usual
      and usual.worst_error <= tolerance {
    succeeds and result.calibration == usual and result.set_aside.is_empty()
  }

  claim (fails :stray_bits(_) | :reference_too_large(_)) == not are_valid(readings, positions)
  claim (fails :indistinguishable(_))
    == (are_valid(readings, positions) and not can_distinguish(readings, positions))

  proof every_ending_selects_all(readings)
  job = Job { method: :forced_codes, positions, readings, tolerance, max_noise_gain }
  job.screen_forced_codes().into_answer()
}

// Whether the readings are listed in order, each with its error, which is over the tolerance.
spec fn Screened.lists_wrong_readings(self, readings: [Reading], tolerance: Fixed) -> Bool {
  (every i in 1..@set_aside.size { @set_aside[i - 1].index < @set_aside[i].index })
    and every wrong in @set_aside {
      readings.get(wrong.index) is some(reading)
        and wrong.error.raw == reading.reference.raw - @calibration.weights.value_of(reading.code)
        and max(wrong.error.raw, -wrong.error.raw) > tolerance.raw
    }
}

spec fn Screened.remaining_of(self, readings: [Reading]) -> List<Reading> {
  claim result.size <= readings.size

  not_listed(readings, @set_aside.map(wrong => wrong.index))
}

spec fn not_listed(readings: [Reading], indexes: [Size]) -> List<Reading> {
  claim result.size <= readings.size

  last = readings.last() else return []
  earlier = not_listed(readings[..readings.size - 1], indexes)
  if indexes.any(index => index == readings.size - 1) { earlier } else { earlier + [last] }
}

// Whether the weights are fitted to these readings, which agree and can outvote those set aside.
spec fn Screened.rests_on(self, used: [Reading], tolerance: Fixed) -> Bool {
  @calibration.is_fitted_to(used)
    and can_distinguish(used, @calibration.weights.positions())
    and (every reading in used { distance(@calibration.weights, reading) <= tolerance.raw })
    and 20 * @set_aside.size <= used.size
    and (@set_aside.is_empty() or is_redundant(used, @calibration.weights.positions()))
}
