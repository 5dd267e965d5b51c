// Learns a sensor's weights from readings of known references.

import ./decoder { Decoder }
import ./fixed { Fixed }
import ./least_squares { Estimate, Undetermined }
import ./totals { Totals }
import ./weights { InvalidWeights, Position, PositionCount, RawAmount, Weights, all_kept }

// The code that a sensor gave for a known input.
pub data Reading { code: u64, reference: Fixed }

pub data Calibration {
  weights: Weights,
  // How many of the readings the weights were fitted to.
  readings_used: Size,
  // The furthest that one of those is from the exact sum for its code. If it's far above the
  // sensor's noise and step, some reading is wrong.
  worst_error: Fixed,
}

// A weight's error as a multiple of a reading's, in standard deviations. Readings can tell weights
// apart in theory, yet so barely that their own noise would swamp the answer. Measuring each weight
// alone has a gain of 1.4, and a sweep of thousands of readings has about 0.1.
pub type NoiseGain = F64 where it > 0.0

const default_max_noise_gain = 4.0

pub type Refusal =
  // The reading at this index has a bit above the sensor's positions.
  | stray_bits(Size)
  // The reading at this index has a reference that's more than 2^32 units from zero.
  | reference_too_large(Size)
  // These positions' weights could be different and fit the readings just as well.
  | indistinguishable(List<Position>)
  // These positions' weights would have more than `max_noise_gain` times a reading's error.
  | uncertain(List<Position>)
  // The best fit isn't one that a working sensor could have.
  | implausible(InvalidWeights)

pub Refusal is Shown {
  fn text(self) -> Text {
    match self {
      :stray_bits(index) => "reading {index} has a bit above the sensor's positions"
      :reference_too_large(index) => "reading {index} is more than 2^32 units from zero"
      :indistinguishable(positions) =>
        "the readings can't distinguish the weights of positions {positions}"
      :uncertain(positions) =>
        "more readings are needed to bring positions {positions} within max_noise_gain"
      :implausible(problem) => "in the best fit, {problem}"
    }
  }
}

// Finds the weights and the offset that fit a sensor's own measurements best, by least squares.
// The references needn't be in order or evenly spaced, and may go past the ends of its range.
// Readings whose last three decisions all went the same way are left out, so this needs at least
// three positions.
pub fn Calibration.from_sweep(
  positions: PositionCount,
  readings: [Reading],
  max_noise_gain: NoiseGain = default_max_noise_gain,
) -> Calibration fails Refusal {
  fit(positions, readings, max_noise_gain, code => has_settled(code, positions))
}

// The same, for codes that you set yourself, where each reference is the level that you then
// measured. Every reading is used.
pub fn Calibration.from_forced_codes(
  positions: PositionCount,
  readings: [Reading],
  max_noise_gain: NoiseGain = default_max_noise_gain,
) -> Calibration fails Refusal {
  fit(positions, readings, max_noise_gain, _ => true)
}

// Whether the search changed direction in its last three decisions. If not, it may have run out of
// weights before it reached the input, as it does inside a gap or past an end of the range. Fitting
// such readings inflates the small weights, which can hide the very gap that caused them.
fn has_settled(code: u64, positions: PositionCount) -> Bool {
  last_three = all_kept(min(positions, 3))
  (code & last_three != 0) & (code & last_three != last_three)
}

fn fit(
  positions: PositionCount,
  readings: [Reading],
  max_noise_gain: NoiseGain,
  is_used: fn(u64) -> Bool,
) -> Calibration fails Refusal {
  var sums = Totals.new(positions)
  for index, reading in readings {
    if reading.code > all_kept(positions) { fail :stray_bits(index) }
    reference = RawAmount.of(reading.reference.raw) else fail :reference_too_large(index)
    if is_used(reading.code) { sums.add(reading.code, reference) }
  }

  estimates = least_squares.solve(sums.products(), sums.moments()) catch Undetermined { unknowns } {
    fail :indistinguishable(unknowns.filter_map(unknown => if unknown < positions {
      Position.of(unknown)
    } else {
      none
    }))
  }

  var uncertain = List<Position>()
  for position in 0..positions {
    if estimates[position].noise_gain > max_noise_gain { uncertain.push(position) }
  }

  if not uncertain.is_empty() { fail :uncertain(uncertain) }

  learned = to_weights(estimates[..positions], estimates[positions]) catch problem {
    fail :implausible(problem)
  }

  Calibration {
    readings_used: sums.count,
    worst_error: worst_error(learned, readings, is_used),
    weights: learned,
  }
}

fn to_weights(estimates: [Estimate], offset: Estimate) -> Weights fails InvalidWeights {
  var amounts = List<Fixed>()
  for position, estimate in estimates {
    if estimate.value.sign() <= 0 { fail :not_positive(position) }
    amounts.push(Fixed { raw: estimate.value.to_int() else fail :too_large(position) })
  }

  Weights.new(amounts, Fixed { raw: offset.value.to_int() else fail :offset_too_large })
}

fn worst_error(learned: Weights, readings: [Reading], is_used: fn(u64) -> Bool) -> Fixed {
  tables = Decoder.new(learned)
  var worst = 0
  for reading in readings {
    if not is_used(reading.code) { continue }
    sum = tables.exact(reading.code) catch _ { panic("the codes were checked before the fit") }
    worst = max(worst, (sum.raw - reading.reference.raw).abs())
  }

  Fixed { raw: worst }
}
