// Learns a sensor's weights from readings of known references.

import ./decoder { Decoder }
import ./endings { Endings, Run, Scatter, every_ending }
import ./fixed { Fixed }
import ./least_squares { Estimate, Undetermined }
import ./readings { Reading }
import ./totals { Totals }
import ./weights { InvalidWeights, Position, PositionCount, RawAmount, Weights, all_kept }

pub data Calibration {
  weights: Weights,
  // How many of the readings the weights were fitted to.
  readings_used: Size,
  // The furthest that one of those is from the exact sum for its code. If it's far above the
  // sensor's noise and step, some reading is wrong.
  worst_error: Fixed,
}

// A weight's error as a multiple of a reading's, in standard deviations. Readings can tell weights
// apart in theory, yet so barely that their own noise would swamp the answer. Measuring each weight
// alone has a gain of 1.4, and a sweep of thousands of readings has about 0.1.
pub type NoiseGain = F64 where it > 0.0

const default_max_noise_gain = 4.0

pub type Refusal =
  // The reading at this index has a bit above the sensor's positions.
  | stray_bits(Size)
  // The reading at this index has a reference that's more than 2^32 units from zero.
  | reference_too_large(Size)
  // These positions' weights could be different and fit the readings just as well.
  | indistinguishable(List<Position>)
  // These positions' weights would have more than `max_noise_gain` times a reading's error.
  | uncertain(List<Position>)
  // The best fit isn't one that a working sensor could have.
  | implausible(InvalidWeights)
  // A sweep shows signs of a gap at this position, but can't measure it. Forced codes can.
  | unmeasured_gap(Position)

pub Refusal is Shown {
  fn text(self) -> Text {
    match self {
      :stray_bits(index) => "reading {index} has a bit above the sensor's positions"
      :reference_too_large(index) => "reading {index} is more than 2^32 units from zero"
      :indistinguishable(positions) =>
        "the readings can't distinguish the weights of positions {positions}"
      :uncertain(positions) =>
        "more readings are needed to bring positions {positions} within max_noise_gain"
      :implausible(problem) => "in the best fit, {problem}"
      :unmeasured_gap(position) =>
        "position {position} seems to have a gap, which takes forced codes to measure"
    }
  }
}

// Finds the weights and the offset that fit a sensor's own measurements best, by least squares.
// The references needn't be in order or evenly spaced, and may go past the ends of its range.
// Readings that may have been in a gap are left out, as endings.stet explains, so this needs at
// least three positions.
pub fn Calibration.from_sweep(
  positions: PositionCount,
  readings: [Reading],
  max_noise_gain: NoiseGain = default_max_noise_gain,
) -> Calibration fails Refusal {
  short_runs = endings.short_runs(positions)
  var found = fit(positions, readings, max_noise_gain, short_runs)

  // If a gap has scattered just one run, the other readings may be able to measure it.
  if found.scattered is [run] {
    settled = short_runs.without(run, found.calibration.weights)
    found = fit(positions, readings, max_noise_gain, settled) catch _ { found }
  }

  if hidden_gap(found) is some(position) { fail :unmeasured_gap(position) }
  found.calibration
}

// The same, for codes that you set yourself, where each reference is the level that you then
// measured. Every reading is used.
pub fn Calibration.from_forced_codes(
  positions: PositionCount,
  readings: [Reading],
  max_noise_gain: NoiseGain = default_max_noise_gain,
) -> Calibration fails Refusal {
  fit(positions, readings, max_noise_gain, every_ending).calibration
}

type Fit { calibration: Calibration, scattered: List<Run> }

// Looks for signs of a low gap that a sweep's weights don't show.
fn hidden_gap(found: Fit) -> Position? {
  learned = found.calibration.weights
  margins = learned.margins()
  for run in found.scattered {
    if margins[run.position].raw >= 0 { return run.position }
  }

  // A weight that's well above the next position's is kept only at the edges of earlier decisions,
  // and a sweep learns those edges in its place. Exact readings can't mislead in that way.
  if found.calibration.worst_error.raw == 0 { return none }
  amounts = learned.list()
  for position in 1..min(4, amounts.size - 1) {
    overshoots = amounts[position].raw > amounts[position + 1].raw * 9 / 8
    if overshoots and -margins[position].raw <= learned.step().raw { return position }
  }

  none
}

fn fit(
  positions: PositionCount,
  readings: [Reading],
  max_noise_gain: NoiseGain,
  used: Endings,
) -> Fit fails Refusal {
  var sums = Totals.new(positions)
  for index, reading in readings {
    if reading.code > all_kept(positions) { fail :stray_bits(index) }
    reference = RawAmount.of(reading.reference.raw) else fail :reference_too_large(index)
    if used.has(reading.code) { sums.add(reading.code, reference) }
  }

  estimates = least_squares.solve(sums.products(), sums.moments()) catch Undetermined { unknowns } {
    fail :indistinguishable(unknowns.filter_map(unknown => if unknown < positions {
      Position.of(unknown)
    } else {
      none
    }))
  }

  var uncertain = List<Position>()
  for position in 0..positions {
    if estimates[position].noise_gain > max_noise_gain { uncertain.push(position) }
  }

  if not uncertain.is_empty() { fail :uncertain(uncertain) }

  learned = to_weights(estimates[..positions], estimates[positions]) catch problem {
    fail :implausible(problem)
  }

  (worst_error, scatter) = errors_of(learned, readings, used)
  Fit {
    calibration: Calibration { weights: learned, readings_used: sums.count, worst_error },
    scattered: scatter.scattered_runs(),
  }
}

fn to_weights(estimates: [Estimate], offset: Estimate) -> Weights fails InvalidWeights {
  var amounts = List<Fixed>()
  for position, estimate in estimates {
    if estimate.value.sign() <= 0 { fail :not_positive(position) }
    amounts.push(Fixed { raw: estimate.value.to_int() else fail :too_large(position) })
  }

  Weights.new(amounts, Fixed { raw: offset.value.to_int() else fail :offset_too_large })
}

// Returns the worst error among the readings that were used, and how their errors are spread.
fn errors_of(learned: Weights, readings: [Reading], used: Endings) -> (Fixed, Scatter) {
  tables = Decoder.new(learned)
  var worst = 0, scatter = Scatter.new(learned.step())
  for reading in readings {
    if not used.has(reading.code) { continue }
    sum = tables.exact(reading.code) catch _ { panic("the codes were checked before the fit") }
    error = (sum.raw - reading.reference.raw).abs()
    worst = max(worst, error)
    scatter.add(reading.code, error)
  }

  (Fixed { raw: worst }, scatter)
}
