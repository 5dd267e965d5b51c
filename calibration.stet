// Learns a sensor's weights from readings of known references.

import ./decoder { Decoder }
import ./fixed { Fixed }
import ./least_squares { Estimate, Undetermined }
import ./totals { Totals }
import ./weights { InvalidWeights, Position, PositionCount, RawAmount, Weights, all_kept }

// The code that a sensor gave for a known input.
pub data Reading { code: u64, reference: Fixed }

// `worst_error` is the furthest that a reading's reference is from the exact sum for its code. If
// it's far above the sensor's noise and step, some reading is wrong.
pub data Calibration { weights: Weights, worst_error: Fixed }

pub type NoiseGain = F64 where it > 0.0

pub data Options {
  // Readings can tell weights apart in theory, yet so barely that their own noise would swamp the
  // answer. A weight's error may be at most this many times a reading's, in standard deviations.
  // Measuring each weight alone has a gain of 1.4, and a sweep of thousands has less than 0.2.
  max_noise_gain: NoiseGain = 4.0,
}

pub type Refusal =
  // The reading at this index has a bit above the sensor's positions.
  | stray_bits(Size)
  // The reading at this index has a reference that's more than 2^32 units from zero.
  | reference_too_large(Size)
  // These positions' weights could be different and fit the readings just as well.
  | indistinguishable(List<Position>)
  // These positions' weights would have more than `max_noise_gain` times a reading's error.
  | uncertain(List<Position>)
  // The best fit isn't one that a working sensor could have.
  | implausible(InvalidWeights)

pub Refusal is Shown {
  fn text(self) -> Text {
    match self {
      :stray_bits(index) => "reading {index} has a bit above the sensor's positions"
      :reference_too_large(index) => "reading {index} is more than 2^32 units from zero"
      :indistinguishable(positions) =>
        "the readings can't distinguish the weights of positions {positions}"
      :uncertain(positions) =>
        "more readings are needed to bring positions {positions} within max_noise_gain"
      :implausible(problem) => "in the best fit, {problem}"
    }
  }
}

// Finds the weights and the offset that make the sum of the readings' squared errors least.
pub fn Calibration.fit(
  positions: PositionCount,
  readings: [Reading],
  options: Options = Options {},
) -> Calibration fails Refusal {
  var sums = Totals.new(positions)
  for index, reading in readings {
    if reading.code > all_kept(positions) { fail :stray_bits(index) }
    reference = RawAmount.of(reading.reference.raw) else fail :reference_too_large(index)
    sums.add(reading.code, reference)
  }

  estimates = least_squares.solve(sums.products(), sums.moments()) catch Undetermined { unknowns } {
    fail :indistinguishable(unknowns.filter_map(unknown => if unknown < positions {
      Position.of(unknown)
    } else {
      none
    }))
  }

  var uncertain = List<Position>()
  for position in 0..positions {
    if estimates[position].noise_gain > options.max_noise_gain { uncertain.push(position) }
  }

  if not uncertain.is_empty() { fail :uncertain(uncertain) }

  learned = to_weights(estimates[..positions], estimates[positions]) catch problem {
    fail :implausible(problem)
  }

  Calibration { worst_error: worst_error(learned, readings), weights: learned }
}

fn to_weights(estimates: [Estimate], offset: Estimate) -> Weights fails InvalidWeights {
  var amounts = List<Fixed>()
  for position, estimate in estimates {
    if estimate.value.sign() <= 0 { fail :not_positive(position) }
    amounts.push(Fixed { raw: estimate.value.to_int() else fail :too_large(position) })
  }

  Weights.new(amounts, Fixed { raw: offset.value.to_int() else fail :offset_too_large })
}

fn worst_error(learned: Weights, readings: [Reading]) -> Fixed {
  tables = Decoder.new(learned)
  var worst = 0
  for reading in readings {
    sum = tables.exact(reading.code) catch _ { panic("the codes were checked before the fit") }
    worst = max(worst, (sum.raw - reading.reference.raw).abs())
  }

  Fixed { raw: worst }
}
