// Calibrates with a tolerance, which sets wrong readings aside. suspects.stet proposes them, and
// outcome.stet checks every rule on the answer.
//
// These calls have types of their own, because a new field in Calibration or a new case in Refusal
// would stop a program that names them all from building.

part of calibration

// How far a reading may be from its code's sum, in the references' unit.
pub type Tolerance = Fixed where it.raw >= 0

// `error` is the reading's reference, less the exact sum for its code under the weights returned.
pub data WrongReading { index: Size, error: Fixed }

// The readings that were set aside, lowest index first, and the calibration of all the others.
pub data Screened { calibration: Calibration, set_aside: List<WrongReading> }

// The readings don't agree to within the tolerance, and no few could be singled out as wrong.
pub data Inconsistent {}

pub Inconsistent is Shown {
  fn text(self) -> Text {
    "the readings are inconsistent, so check them or the tolerance"
  }
}

// Like `from_sweep`, but sets aside and lists the readings that are further off than `tolerance`,
// unless the sweep would leave them out anyway.
pub fn Calibration.from_sweep_within(
  positions: PositionCount,
  readings: [Reading],
  tolerance: Tolerance,
  max_noise_gain: NoiseGain = default_max_noise_gain,
) -> Screened fails Refusal | Inconsistent {
  claim if succeeds { result.lists_wrong_readings(readings, tolerance) }
  claim if succeeds {
    Method.sweep.calibrate(positions, result.remaining_of(readings), max_noise_gain) returns same
      and same == result.calibration
  }

  claim if succeeds {
    any used: Endings {
      result.rests_on(used.select(result.remaining_of(readings)), tolerance)
    }
  }

  claim if succeeds {
    every wrong in result.set_aside { 0b0000 < readings[wrong.index].code & 15 < 0b1111 }
  }

  claim if Calibration.from_sweep(positions, readings, max_noise_gain) returns usual
      and usual.worst_error <= tolerance {
    succeeds and result.calibration == usual and result.set_aside.is_empty()
  }

  claim (fails :stray_bits(_) | :reference_too_large(_)) == not are_valid(readings, positions)
  claim (fails :indistinguishable(_))
    == (are_valid(readings, positions)
      and not can_distinguish(endings.short_runs(positions).select(readings), positions))

  job = Job { method: :sweep, positions, readings, tolerance, max_noise_gain }
  plain = job.plain_outcome()
  if plain is :refused(:unmeasured_gap(_)) {
    // A wrong reading that only the second fit uses may be all that kept it from measuring the gap.
    if job.second_fit_outcome([]) is :answer(found) { return found }

    // One that only the first fit uses may have sent the second to the wrong readings.
    if not job.agree(readings) and job.search() is :answer(found) { return found }
  }

  (if plain is :no_answer { job.search() } else { plain }).into_answer()
}

// The same for `from_forced_codes`.
pub fn Calibration.from_forced_codes_within(
  positions: PositionCount,
  readings: [Reading],
  tolerance: Tolerance,
  max_noise_gain: NoiseGain = default_max_noise_gain,
) -> Screened fails Refusal | Inconsistent {
  claim if succeeds { result.lists_wrong_readings(readings, tolerance) }
  claim if succeeds {
    Method.forced_codes.calibrate(
      positions,
      result.remaining_of(readings),
      max_noise_gain,
    ) returns same and same == result.calibration
  }

  claim if succeeds { result.rests_on(result.remaining_of(readings), tolerance) }
  claim if Calibration.from_forced_codes(positions, readings, max_noise_gain) returns usual
      and usual.worst_error <= tolerance {
    succeeds and result.calibration == usual and result.set_aside.is_empty()
  }

  claim (fails :stray_bits(_) | :reference_too_large(_)) == not are_valid(readings, positions)
  claim (fails :indistinguishable(_))
    == (are_valid(readings, positions) and not can_distinguish(readings, positions))

  proof every_ending_selects_all(readings)
  job = Job { method: :forced_codes, positions, readings, tolerance, max_noise_gain }
  plain = job.plain_outcome()
  (if plain is :no_answer { job.search() } else { plain }).into_answer()
}

// Whether the readings are listed in order, each with its error, which is over the tolerance.
spec fn Screened.lists_wrong_readings(self, readings: [Reading], tolerance: Fixed) -> Bool {
  (every i in 1..@set_aside.size { @set_aside[i - 1].index < @set_aside[i].index })
    and every wrong in @set_aside {
      readings.get(wrong.index) is some(reading)
        and wrong.error.raw == reading.reference.raw - @calibration.weights.value_of(reading.code)
        and max(wrong.error.raw, -wrong.error.raw) > tolerance.raw
    }
}

spec fn Screened.remaining_of(self, readings: [Reading]) -> List<Reading> {
  claim result.size <= readings.size

  not_listed(readings, @set_aside.map(wrong => wrong.index))
}

spec fn not_listed(readings: [Reading], indexes: [Size]) -> List<Reading> {
  claim result.size <= readings.size

  last = readings.last() else return []
  earlier = not_listed(readings[..readings.size - 1], indexes)
  if indexes.any(index => index == readings.size - 1) { earlier } else { earlier + [last] }
}

// Whether the weights are fitted to these readings, which agree and can outvote those set aside.
spec fn Screened.rests_on(self, used: [Reading], tolerance: Fixed) -> Bool {
  @calibration.is_fitted_to(used)
    and can_distinguish(used, @calibration.weights.positions())
    and (every reading in used { distance(@calibration.weights, reading) <= tolerance.raw })
    and 20 * @set_aside.size <= used.size
    and (@set_aside.is_empty() or is_redundant(used, @calibration.weights.positions()))
}

fn Job.search(self) -> Outcome {
  claim @may_end_in(result)

  standing = @standing_suspects()
  outvoted = if @method is :sweep { [] } else { repeats.outvoted(@readings, @tolerance) }
  var best = @outcome_from(merged(standing, outvoted))
  if @is_good_enough(best) { return best }

  var starts = @other_starts(best)
  if not outvoted.is_empty() { starts.insert(0, []) }
  for start in starts {
    outcome = @outcome_from(merged(standing, start))
    if outcome.is_better_than(best) { best = outcome }
    if @is_good_enough(best) { break }
  }

  best
}

// Returns other suspects to start from, once a search has had this poor outcome.
fn Job.other_starts(self, first: Outcome) -> List<List<Size>> {
  used = @first_endings()
  var starts = suspects.starts_from_leverage(@positions, @readings, used)
  if @method is not :sweep { return starts }
  starts.insert(0, suspects.start_from_order(@positions, @readings, used, @tolerance))

  // Flips of a bit that's seldom kept can outnumber its good readings, and agree that it weighs
  // nothing. No sensor's weight does, so the readings that were blamed get their turn.
  if first is :refused(:implausible(_)) {
    blamed = suspects.find(@positions, @readings, used, @tolerance)
    starts.append(suspects.starts_from_leverage(@positions, @readings, used, blamed))
  }

  starts
}

// The readings of a frozen code, which every start suspects. Otherwise they could win by number,
// and the cheapest answer would be a wrong one.
fn Job.standing_suspects(self) -> List<Size> {
  if @method is :sweep { return [] }
  found = repeats.frozen(@readings, @tolerance)
  can_go = found.is_empty() or distinguishes(Totals.new(@positions).plus(without(@readings, found)))
  if can_go { found } else { [] }
}

fn Job.outcome_from(self, start: [Size]) -> Outcome {
  claim @may_end_in(result)

  wrong = suspects.find(@positions, @readings, @first_endings(), @tolerance, start)
  var outcome = @second_fit_outcome(wrong)
  if outcome is :no_answer { outcome = @outcome_of(Proposal { wrong }) }
  if outcome is :answer(_) { return outcome }

  // The suspects may include a wide gap's inputs, without which its run doesn't stand out.
  fewer = @beyond_low_gaps(wrong) else return outcome
  retried = @second_fit_outcome(fewer)
  if retried is :answer(_) { retried } else { outcome }
}

// Looks for an answer in which a low gap makes the sweep fit again, without a scattered run.
// `first_suspects` are the readings that disagree with its first fit.
fn Job.second_fit_outcome(self, first_suspects: [Size]) -> Outcome {
  @outcome_of(@propose_for_second_fit(first_suspects) else return :no_answer)
}

fn Job.propose_for_second_fit(self, first_suspects: [Size]) -> Proposal? {
  if @method is not :sweep { return none }
  first = try @first_fit_without(first_suspects)
  used = try first.endings_to_retry()
  run = first.scattered[0]

  start = suspects.start_from_order(@positions, @readings, used, @tolerance)
  wrong = suspects.find(@positions, @readings, used, @tolerance, start)
  left_out = first_suspects.filter(index => not used.has(@readings[index].code))
  learned = try @second_weights_without(wrong + left_out, used)

  // An input in the gap can be off by the gap's width, and that doesn't make it wrong.
  reach = i128(@tolerance.raw) + max(-learned.margins()[run.position].raw, 0)
  far_off = errors_at_indexes(learned, @readings, left_out)
    .filter(reading => reading.error.raw.abs() > reach)
    .sorted_by(reading => reading.error.raw.abs())
    .map(reading => reading.index)

  spoilers = @spoilers_among(far_off, wrong, used)
  Proposal { wrong, spoilers }
}

fn Job.first_fit_without(self, indexes: [Size]) -> Fit? {
  remaining = without(@readings, indexes)
  fit(@positions, remaining, @max_noise_gain, @first_endings(), :shared_by_code) catch _ { none }
}

// Returns none unless the sweep's final fit, without these readings, is to the endings in `used`.
fn Job.second_weights_without(self, indexes: [Size], used: Endings) -> Weights? {
  found = @final_fit(without(@readings, indexes.sorted())) catch _ { return none }
  if found.used == used { found.calibration.weights } else { none }
}

// Each try at putting readings back is a pass over the whole sweep, so a huge one gets only a few.
const max_readings_rechecked = 50_000_000

// A wrong reading in the scattered run is left out anyway, unless it spoils the first fit so much
// that the run no longer stands out. This puts them back, nearest first, and returns those that
// can't go back.
fn Job.spoilers_among(self, take spoilers: List<Size>, wrong: [Size], used: Endings) -> List<Size> {
  var batch = spoilers.size, failures_in_a_row = 0
  for _ in 0..max_readings_rechecked.ceil_div(@readings.size) {
    if failures_in_a_row == spoilers.size { break }
    batch = min(batch, spoilers.size)
    if @second_weights_without(wrong + spoilers[batch..], used) is not none {
      spoilers.remove_range(0, batch)
      failures_in_a_row = 0
    } else if batch > 1 {
      batch /= 2
    } else {
      spoilers.rotate_left(1)
      failures_in_a_row += 1
    }
  }

  spoilers
}
