// One call with a tolerance, and the fits that its search and its checks both make.

part of calibration

type Method = sweep | forced_codes

// The call without a tolerance, for claims to compare with.
fn Method.calibrate(
  self,
  positions: PositionCount,
  readings: [Reading],
  max_noise_gain: NoiseGain,
) -> Calibration fails Refusal {
  match self {
    :sweep => Calibration.from_sweep(positions, readings, max_noise_gain)
    :forced_codes => Calibration.from_forced_codes(positions, readings, max_noise_gain)
  }
}

type Job {
  method: Method,
  positions: PositionCount,
  readings: [Reading],
  tolerance: Tolerance,
  max_noise_gain: NoiseGain,
}

// The readings that are fitted first. Only a sweep may go on to a second fit, of other endings.
fn Job.first_endings(self) -> Endings {
  match @method {
    :sweep => endings.short_runs(@positions)
    :forced_codes => every_ending
  }
}

fn Job.final_fit(self, remaining: [Reading]) -> Fit fails Refusal {
  match @method {
    :sweep => fit_sweep(@positions, remaining, @max_noise_gain)
    :forced_codes => fit(@positions, remaining, @max_noise_gain, every_ending, :independent)
  }
}

// Whether these readings are all within the tolerance of their first fit, whatever its weights.
fn Job.agree(self, readings: [Reading]) -> Bool {
  suspects.agree(@positions, readings, @first_endings(), @tolerance)
}

fn Job.code_of(self, wrong: WrongReading) -> u64 { @readings[wrong.index].code }

fn without(readings: [Reading], indexes: [Size]) -> List<Reading> {
  require every i in 1..indexes.size { indexes[i - 1] < indexes[i] }
  claim result == not_listed(readings, indexes)

  var remaining = List<Reading>(), passed = 0
  remaining.reserve(readings.size)
  for index, reading in readings {
    invariant 0 <= passed <= indexes.size
      and every i, listed in indexes { (i < passed) == (listed < index) }

    if passed < indexes.size and indexes[passed] == index {
      passed += 1
    } else {
      remaining.push(reading)
    }
  }

  remaining
}

fn errors_at_indexes(learned: Weights, readings: [Reading], indexes: [Size]) -> List<WrongReading> {
  claim result.size == indexes.size and every i, wrong in result {
    wrong.index == indexes[i]
      and readings.get(wrong.index) is some(reading)
      and wrong.error.raw == reading.reference.raw - learned.value_of(reading.code)
  }

  tables = Decoder.new(learned)
  indexes.map(index => {
    sum = tables.exact(readings[index].code) catch _ { panic("every code was checked first") }
    WrongReading { index, error: Fixed { raw: readings[index].reference.raw - sum.raw } }
  })
}

fn merged(some_indexes: [Size], others: [Size]) -> List<Size> {
  claim every index in result { some_indexes.has(index) or others.has(index) }

  var all = (some_indexes + others).sorted()
  all.dedup()
  all
}
