// Learns a sensor's weights from readings of known references.

part forced_search
part job
part outcome
part redundancy
part second_fit
part sweep_search
part tolerance
part proofs/calibration
part proofs/redundancy
part proofs/tolerance

import ./decoder { Decoder }
import ./endings { Endings, Run, Scatter, every_ending }
import ./fixed { Fixed }
import ./gap_inputs { GapBounds }
import ./least_squares { Estimate, Fractions, Undetermined, is_unseen, product_at, solves }
import ./noise { Errors, uncertain_positions }
import ./readings {
  Reading, are_exact, can_distinguish, error_of, has_least_squares, is_best_fit, is_rounding_of,
  kept, moment_of, product_of, squared_errors, sum_for,
}
import ./repeats
import ./suspects
import ./totals { Totals }
import ./weights {
  InvalidWeights, Position, PositionCount, RawAmount, Weights, all_kept, max_amount,
}

pub data Calibration {
  weights: Weights,
  // How many of the readings the weights were fitted to.
  readings_used: Size,
  // The furthest that one of those is from the exact sum for its code. If it's far above the
  // sensor's noise and step, some reading is wrong, and a tolerance can find it.
  worst_error: Fixed,
}

// A weight's error as a multiple of a reading's, in standard deviations. Readings can tell weights
// apart in theory, yet so barely that their own noise would swamp the answer. Measuring each weight
// alone has a gain of 1.4, and a sweep that finds thousands of different codes has about 0.1.
pub type NoiseGain = F64 where it > 0.0

const default_max_noise_gain = 4.0

pub type Refusal =
  // The reading at this index has a bit above the sensor's positions.
  | stray_bits(Size)
  // The reading at this index has a reference that's more than 2^32 units from zero.
  | reference_too_large(Size)
  // These positions' weights could be different and fit the readings just as well.
  | indistinguishable(List<Position>)
  // These positions' weights would have more than `max_noise_gain` times a reading's error.
  | uncertain(List<Position>)
  // The best fit isn't one that a working sensor could have.
  | implausible(InvalidWeights)
  // A sweep shows signs of a gap at this position, but can't measure it. Forced codes can.
  | unmeasured_gap(Position)

pub Refusal is Shown {
  fn text(self) -> Text {
    match self {
      :stray_bits(index) => "reading {index} has a bit above the sensor's positions"
      :reference_too_large(index) => "reading {index} is more than 2^32 units from zero"
      :indistinguishable(positions) =>
        "the readings can't distinguish the weights of positions {positions}"
      :uncertain(positions) =>
        "more varied readings are needed to bring positions {positions} within max_noise_gain"
      :implausible(problem) => "in the best fit, {problem}"
      :unmeasured_gap(position) =>
        "position {position} seems to have a gap, which takes forced codes to measure"
    }
  }
}

// Finds the weights and the offset that fit a sensor's own measurements best, by least squares.
// The references needn't be in order or evenly spaced, and may go past the ends of its range.
// Readings that may have been in a gap are left out, as endings.stet explains, so this needs at
// least three positions.
pub fn Calibration.from_sweep(
  positions: PositionCount,
  readings: [Reading],
  max_noise_gain: NoiseGain = default_max_noise_gain,
) -> Calibration fails Refusal {
  claim if succeeds {
    result.weights.positions() == positions and can_distinguish(readings, positions)
  }

  claim if succeeds {
    any used: Endings {
      not used.has(0b0000)
        and not used.has(0b1111)
        and can_distinguish(used.select(readings), positions)
        and result.is_fitted_to(used.select(readings))
    }
  }

  claim if succeeds { gives_exact_weights(result.weights, readings) }
  claim (fails :stray_bits(_) | :reference_too_large(_)) == not are_valid(readings, positions)
  claim (fails :indistinguishable(_))
    == (are_valid(readings, positions)
      and not can_distinguish(endings.short_runs(positions).select(readings), positions))

  found = fit_sweep(positions, readings, max_noise_gain)
  if found.unmeasured_gap() is some(position) { fail :unmeasured_gap(position) }
  found.calibration
}

// The same, for codes that you set yourself, where each reference is the level that you then
// measured. Every reading is used.
pub fn Calibration.from_forced_codes(
  positions: PositionCount,
  readings: [Reading],
  max_noise_gain: NoiseGain = default_max_noise_gain,
) -> Calibration fails Refusal {
  claim if succeeds {
    result.weights.positions() == positions and can_distinguish(readings, positions)
  }

  claim if succeeds { result.is_fitted_to(readings) }
  claim if succeeds { gives_exact_weights(result.weights, readings) }
  claim (fails :stray_bits(_) | :reference_too_large(_)) == not are_valid(readings, positions)
  claim (fails :indistinguishable(_))
    == (are_valid(readings, positions) and not can_distinguish(readings, positions))

  proof every_ending_selects_all(readings)
  fit(positions, readings, max_noise_gain, every_ending, :independent).calibration
}

spec fn are_valid(readings: [Reading], positions: PositionCount) -> Bool {
  every reading in readings {
    reading.code < 1 << positions and -max_amount <= reading.reference.raw <= max_amount
  }
}

// Whether the weights are the best fit to these readings, and the other fields describe that fit.
spec fn Calibration.is_fitted_to(self, used: [Reading]) -> Bool {
  is_best_fit(@weights, used)
    and @readings_used == used.size
    and is_worst_error(@worst_error.raw, @weights, used)
}

spec fn is_worst_error(worst: Int, learned: Weights, used: [Reading]) -> Bool {
  (every reading in used { distance(learned, reading) <= worst })
    and (worst == 0 or any reading in used { distance(learned, reading) == worst })
}

spec fn distance(learned: Weights, reading: Reading) -> Int {
  error = learned.value_of(reading.code) - reading.reference.raw
  max(error, -error)
}

// Whether any weights that give these readings exactly are the ones that were learned.
spec fn gives_exact_weights(learned: Weights, readings: [Reading]) -> Bool {
  every actual: Weights {
    if actual.positions() == learned.positions() and are_exact(readings, actual) {
      learned == actual
    }
  }
}

type Fit { calibration: Calibration, used: Endings, scattered: List<Run> }

// Returns a sweep's final fit, which may yet hide a gap.
fn fit_sweep(positions: PositionCount, readings: [Reading], max_noise_gain: NoiseGain) -> Fit
    fails Refusal {
  claim if succeeds {
    not result.used.has(0b0000)
      and not result.used.has(0b1111)
      and result.calibration.weights.positions() == positions
      and can_distinguish(readings, positions)
      and can_distinguish(result.used.select(readings), positions)
      and result.calibration.is_fitted_to(result.used.select(readings))
      and gives_exact_weights(result.calibration.weights, readings)
  }

  first = fit(positions, readings, max_noise_gain, endings.short_runs(positions), :shared_by_code)
  settled = first.endings_to_retry() else return first
  fit(positions, readings, max_noise_gain, settled, :shared_by_code) catch _ { first }
}

// If a gap has scattered just one run, the other readings may be able to measure it.
fn Fit.endings_to_retry(self) -> Endings? {
  [run] = @scattered else return none
  @used.without(run, @calibration.weights)
}

// Looks for signs of a low gap that a sweep's weights don't show.
fn Fit.unmeasured_gap(self) -> Position? {
  learned = @calibration.weights
  margins = learned.margins()

  // A fit shows about a quarter of a gap that scatters both of its runs. If only one is scattered,
  // it may show next to nothing, so what it shows has to be unmistakable.
  too_narrow = if @scattered.size == 1 { learned.step().raw } else { 0 }
  for run in @scattered {
    if -margins[run.position].raw <= too_narrow { return run.position }
  }

  // A weight that's well above the next position's is kept only at the edges of earlier decisions,
  // and a sweep learns those edges in its place. Exact readings can't mislead in that way.
  if @calibration.worst_error.raw == 0 { return none }
  amounts = learned.list()
  for position in 1..min(4, amounts.size - 1) {
    overshoots = amounts[position].raw > amounts[position + 1].raw * 9 / 8
    if overshoots and -margins[position].raw <= learned.step().raw { return position }
  }

  none
}

fn fit(
  positions: PositionCount,
  readings: [Reading],
  max_noise_gain: NoiseGain,
  used: Endings,
  errors: Errors,
) -> Fit fails Refusal {
  claim if succeeds {
    result.used == used
      and result.calibration.weights.positions() == positions
      and can_distinguish(readings, positions)
      and can_distinguish(used.select(readings), positions)
      and result.calibration.is_fitted_to(used.select(readings))
      and gives_exact_weights(result.calibration.weights, readings)
  }

  claim (fails :stray_bits(_) | :reference_too_large(_)) == not are_valid(readings, positions)
  claim (fails :indistinguishable(_))
    == (are_valid(readings, positions) and not can_distinguish(used.select(readings), positions))

  var sums = Totals.new(positions)
  for index, reading in readings {
    invariant sums.positions == positions and sums.added == used.select(readings[..index])

    if reading.code > all_kept(positions) { fail :stray_bits(index) }
    reference = RawAmount.of(reading.reference.raw) else fail :reference_too_large(index)
    if used.has(reading.code) { sums.add(reading.code, reference) }
  }

  products = sums.products()
  moments = sums.moments()
  spec system = Equations { readings: used.select(readings), positions, products, moments }
  proof products_are_symmetric(system.readings, positions)
  estimates = least_squares.solve(products, moments) catch Undetermined { unknowns } {
    proof unseen_change_is_hidden(system)
    fail :indistinguishable(unknowns.filter_map(unknown => if unknown < positions {
      Position.of(unknown)
    } else {
      none
    }))
  }

  proof one_solution_distinguishes(system, estimates)

  uncertain = uncertain_positions(positions, estimates, readings, used, errors, max_noise_gain)
  if not uncertain.is_empty() { fail :uncertain(uncertain) }

  learned = to_weights(estimates[..positions], estimates[positions]) catch problem {
    fail :implausible(problem)
  }

  proof solution_is_best_fit(system, estimates, learned)
  proof exact_weights_are_the_solution(system, estimates, learned)
  proof more_readings_agree(used.select(readings), readings, learned)

  (worst_error, scatter) = errors_of(learned, readings, used)
  Fit {
    calibration: Calibration { weights: learned, readings_used: sums.count, worst_error },
    used,
    scattered: scatter.scattered_runs(),
  }
}

fn to_weights(estimates: [Estimate], offset: Estimate) -> Weights fails InvalidWeights {
  claim if succeeds {
    result.positions() == estimates.size
      and result.raw_offset == offset.value.value()
      and every position, estimate in estimates {
        result.raw_weights[position] == estimate.value.value()
      }
  }

  var amounts = List<Fixed>()
  for position, estimate in estimates {
    if estimate.value.sign() <= 0 { fail :not_positive(position) }
    amounts.push(Fixed { raw: estimate.value.to_int() else fail :too_large(position) })
  }

  Weights.new(amounts, Fixed { raw: offset.value.to_int() else fail :offset_too_large })
}

// Returns the worst error among the readings that were used, and how their errors are spread.
fn errors_of(learned: Weights, readings: [Reading], used: Endings) -> (Fixed, Scatter) {
  claim is_worst_error(result.0.raw, learned, used.select(readings))

  tables = Decoder.new(learned)
  var worst = 0, scatter = Scatter.new(learned.step())
  for index, reading in readings {
    invariant worst >= 0 and is_worst_error(worst, learned, used.select(readings[..index]))

    if not used.has(reading.code) { continue }
    sum = tables.exact(reading.code) catch _ { panic("the codes were checked before the fit") }
    error = (sum.raw - reading.reference.raw).abs()
    worst = max(worst, error)
    scatter.add(reading.code, error)
  }

  (Fixed { raw: worst }, scatter)
}
