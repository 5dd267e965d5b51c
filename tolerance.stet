// Calibrates with a tolerance, which sets wrong readings aside. suspects.stet proposes them, and
// this file checks every rule on the answer.
//
// These calls have types of their own, because a new field in Calibration or a new case in Refusal
// would stop a program that names them all from building.

part of calibration

// How far a reading may be from its code's sum, in the references' unit.
pub type Tolerance = Fixed where it.raw >= 0

// `error` is the reading's reference, less the exact sum for its code under the weights returned.
pub data WrongReading { index: Size, error: Fixed }

// The readings that were set aside, lowest index first, and the calibration of all the others.
pub data Screened { calibration: Calibration, set_aside: List<WrongReading> }

// The readings don't agree to within the tolerance, and no few could be singled out as wrong.
pub data Inconsistent {}

pub Inconsistent is Shown {
  fn text(self) -> Text {
    "the readings are inconsistent, so check them or the tolerance"
  }
}

// With fewer than this in the final fit for each one set aside, the tolerance is probably too
// tight.
const min_used_per_set_aside = 20

// Like `from_sweep`, but sets aside and lists the readings that are further off than `tolerance`,
// unless the sweep would leave them out anyway.
pub fn Calibration.from_sweep_within(
  positions: PositionCount,
  readings: [Reading],
  tolerance: Tolerance,
  max_noise_gain: NoiseGain = default_max_noise_gain,
) -> Screened fails Refusal | Inconsistent {
  claim if succeeds { result.lists_wrong_readings(readings, tolerance) }
  claim if succeeds {
    Method.sweep.calibrate(positions, result.remaining_of(readings), max_noise_gain) returns same
      and same == result.calibration
  }

  claim if succeeds {
    any used: Endings {
      result.rests_on(used.select(result.remaining_of(readings)), tolerance)
    }
  }

  claim if succeeds {
    every wrong in result.set_aside { 0b0000 < readings[wrong.index].code & 15 < 0b1111 }
  }

  claim if Calibration.from_sweep(positions, readings, max_noise_gain) returns usual
      and usual.worst_error <= tolerance {
    succeeds and result.calibration == usual and result.set_aside.is_empty()
  }

  claim (fails :stray_bits(_) | :reference_too_large(_)) == not are_valid(readings, positions)
  claim (fails :indistinguishable(_))
    == (are_valid(readings, positions)
      and not can_distinguish(endings.short_runs(positions).select(readings), positions))

  job = Job { method: :sweep, positions, readings, tolerance, max_noise_gain }
  plain = job.answer_without([]) catch :unmeasured_gap(position) {
    // A wrong reading that only the second fit uses may be all that kept it from measuring the gap.
    if (job.answer_by_second_fit([]) catch _ { none }) is some(answer) { return answer }

    // One that only the first fit uses may have sent the second to the wrong readings.
    if suspects.agree(positions, readings, job.first_endings(), tolerance) {
      fail :unmeasured_gap(position)
    }

    return job.search() catch _ { fail :unmeasured_gap(position) }
  }

  if plain is some(answer) { return answer }
  job.search()
}

// The same for `from_forced_codes`.
pub fn Calibration.from_forced_codes_within(
  positions: PositionCount,
  readings: [Reading],
  tolerance: Tolerance,
  max_noise_gain: NoiseGain = default_max_noise_gain,
) -> Screened fails Refusal | Inconsistent {
  claim if succeeds { result.lists_wrong_readings(readings, tolerance) }
  claim if succeeds {
    Method.forced_codes.calibrate(
      positions,
      result.remaining_of(readings),
      max_noise_gain,
    ) returns same and same == result.calibration
  }

  claim if succeeds { result.rests_on(result.remaining_of(readings), tolerance) }
  claim if Calibration.from_forced_codes(positions, readings, max_noise_gain) returns usual
      and usual.worst_error <= tolerance {
    succeeds and result.calibration == usual and result.set_aside.is_empty()
  }

  claim (fails :stray_bits(_) | :reference_too_large(_)) == not are_valid(readings, positions)
  claim (fails :indistinguishable(_))
    == (are_valid(readings, positions) and not can_distinguish(readings, positions))

  proof every_ending_selects_all(readings)
  job = Job { method: :forced_codes, positions, readings, tolerance, max_noise_gain }
  if job.answer_without([]) is some(answer) { return answer }
  job.search()
}

// Whether the readings are listed in order, each with its error, which is over the tolerance.
spec fn Screened.lists_wrong_readings(self, readings: [Reading], tolerance: Fixed) -> Bool {
  (every i in 1..@set_aside.size { @set_aside[i - 1].index < @set_aside[i].index })
    and every wrong in @set_aside {
      readings.get(wrong.index) is some(reading)
        and wrong.error.raw == reading.reference.raw - @calibration.weights.value_of(reading.code)
        and max(wrong.error.raw, -wrong.error.raw) > tolerance.raw
    }
}

spec fn Screened.remaining_of(self, readings: [Reading]) -> List<Reading> {
  claim result.size <= readings.size

  not_listed(readings, @set_aside.map(wrong => wrong.index))
}

spec fn not_listed(readings: [Reading], indexes: [Size]) -> List<Reading> {
  claim result.size <= readings.size

  last = readings.last() else return []
  earlier = not_listed(readings[..readings.size - 1], indexes)
  if indexes.any(index => index == readings.size - 1) { earlier } else { earlier + [last] }
}

// Whether the weights are fitted to these readings, which agree and can outvote those set aside.
spec fn Screened.rests_on(self, used: [Reading], tolerance: Fixed) -> Bool {
  @calibration.is_fitted_to(used)
    and can_distinguish(used, @calibration.weights.positions())
    and (every reading in used { distance(@calibration.weights, reading) <= tolerance.raw })
    and 20 * @set_aside.size <= used.size
    and (@set_aside.is_empty() or is_redundant(used, @calibration.weights.positions()))
}

type Method = sweep | forced_codes

// The call without a tolerance, for claims to compare with.
fn Method.calibrate(
  self,
  positions: PositionCount,
  readings: [Reading],
  max_noise_gain: NoiseGain,
) -> Calibration fails Refusal {
  match self {
    :sweep => Calibration.from_sweep(positions, readings, max_noise_gain)
    :forced_codes => Calibration.from_forced_codes(positions, readings, max_noise_gain)
  }
}

type Job {
  method: Method,
  positions: PositionCount,
  readings: [Reading],
  tolerance: Tolerance,
  max_noise_gain: NoiseGain,
}

fn Job.first_endings(self) -> Endings {
  match @method {
    :sweep => endings.short_runs(@positions)
    :forced_codes => every_ending
  }
}

fn Job.final_fit(self, remaining: [Reading]) -> Fit fails Refusal {
  match @method {
    :sweep => fit_sweep(@positions, remaining, @max_noise_gain)
    :forced_codes => fit(@positions, remaining, @max_noise_gain, every_ending, :independent)
  }
}

type Outcome = answer(Screened) | refused(Refusal) | nothing

// Lower is better.
fn Outcome.cost(self) -> Int {
  match self {
    :answer(found) => found.set_aside.size
    :refused(_) => Int.max_value() - 1
    :nothing => Int.max_value()
  }
}

// An answer that blames more than one reading in this many may have blamed the good ones.
const readings_per_usual_fault = 50

fn Job.search(self) -> Screened fails Refusal | Inconsistent {
  claim if succeeds { @is_answer(result) }
  claim if fails Refusal(refusal) { @may_give(refusal) }

  usual_cost = @readings.size / readings_per_usual_fault
  standing = @standing_suspects()
  outvoted = if @method is :sweep { [] } else { repeats.outvoted(@readings, @tolerance) }
  var best = @outcome_from(merged(standing, outvoted))
  if best.cost() > usual_cost {
    var starts = @other_starts(best)
    if not outvoted.is_empty() { starts.insert(0, []) }
    for start in starts {
      outcome = @outcome_from(merged(standing, start))
      if outcome.cost() < best.cost() { best = outcome }
      if best.cost() <= usual_cost { break }
    }
  }

  match best {
    :answer(found) => found
    :refused(refusal) => fail refusal
    :nothing => fail Inconsistent {}
  }
}

// Returns other suspects to start from, once a search has had this poor outcome.
fn Job.other_starts(self, first: Outcome) -> List<List<Size>> {
  used = @first_endings()
  var starts = suspects.starts_from_leverage(@positions, @readings, used)
  if @method is not :sweep { return starts }
  starts.insert(0, suspects.start_from_order(@positions, @readings, used, @tolerance))

  // Flips of a bit that's seldom kept can outnumber its good readings, and agree that it weighs
  // nothing. No sensor's weight does, so the readings that were blamed get their turn.
  if first is :refused(:implausible(_)) {
    blamed = suspects.find(@positions, @readings, used, @tolerance)
    starts.append(suspects.starts_from_leverage(@positions, @readings, used, blamed))
  }

  starts
}

// The readings of a frozen code, which every start suspects. Otherwise they could win by number,
// and the cheapest answer would be a wrong one.
fn Job.standing_suspects(self) -> List<Size> {
  if @method is :sweep { return [] }
  found = repeats.frozen(@readings, @tolerance)
  can_go = found.is_empty() or distinguishes(Totals.new(@positions).plus(without(@readings, found)))
  if can_go { found } else { [] }
}

fn merged(some_indexes: [Size], others: [Size]) -> List<Size> {
  var all = (some_indexes + others).sorted()
  all.dedup()
  all
}

fn Job.outcome_from(self, start: [Size]) -> Outcome {
  claim @may_end_in(result)

  indexes = suspects.find(@positions, @readings, @first_endings(), @tolerance, start)
  var failure = Outcome.nothing
  found = (@answer_by_second_fit(indexes) else @answer_without(indexes)) catch refusal {
    failure = :refused(refusal)
    none
  }

  if found is some(answer) { return :answer(answer) }

  // The suspects may include a wide gap's inputs, without which its run doesn't stand out.
  fewer = @beyond_low_gaps(indexes) else return failure
  if (@answer_by_second_fit(fewer) catch _ { none }) is some(answer) {
    :answer(answer)
  } else {
    failure
  }
}

// Calibrates without the readings at these rising indexes. It returns none if that isn't an answer,
// and fails if it would be one but for the refusal. Call it first with no indexes, since the
// refusals that come first are judged on all the readings. Each index has to be of a reading that
// the final fit would use, or that the first would and that ends in `scattered`.
fn Job.answer_without(self, indexes: [Size], scattered: Endings = Endings { bits: 0 }) -> Screened?
    fails Refusal {
  claim if succeeds and result is some(answer) { @is_answer(answer) }
  claim if fails Refusal(refusal) { @may_give(refusal) }
  claim if indexes.is_empty() {
    (fails :stray_bits(_) | :reference_too_large(_)) == not are_valid(@readings, @positions)
      and (fails :indistinguishable(_)) == @is_indistinguishable()
  }

  claim if indexes.is_empty()
      and @method.calibrate(@positions, @readings, @max_noise_gain) returns usual
      and usual.worst_error <= @tolerance {
    succeeds
      and result is some(answer)
      and answer.calibration == usual
      and answer.set_aside.is_empty()
  }

  remaining = without(@readings, indexes)
  proof none_listed(@readings, indexes)
  proof every_ending_selects_all(remaining)
  found = @final_fit(remaining) catch refusal {
    is_final = if refusal is :uncertain(_) | :implausible(_) {
      suspects.agree(@positions, remaining, @first_endings(), @tolerance)
        and @can_set_aside(indexes.size, remaining, @first_endings())
    } else {
      indexes.is_empty()
    }

    if is_final { fail refusal }
    return none
  }

  if found.calibration.worst_error > @tolerance { return none }
  first = @first_endings()
  for index in indexes {
    code = @readings[index].code
    if not (found.used.has(code) or scattered.has(code) and first.has(code)) { return none }
  }

  set_aside = errors_at_indexes(found.calibration.weights, @readings, indexes)
  if set_aside.any(wrong => wrong.error.raw.abs() <= @tolerance.raw) { return none }
  if not @can_set_aside(indexes.size, remaining, found.used) { return none }

  if @method is :sweep {
    if found.unmeasured_gap() is some(position) { fail :unmeasured_gap(position) }
    refit = @fit_with_good_put_back(set_aside, found)
    if refit is some(wider) and wider.unmeasured_gap() is some(position) {
      fail :unmeasured_gap(position)
    }

    if @blames_gap_inputs(set_aside, found) { return none }
  }

  Screened { calibration: found.calibration, set_aside }
}

// Looks for an answer in which a low gap makes the sweep fit again, without a scattered run.
// `first_suspects` are the readings that disagree with its first fit.
fn Job.answer_by_second_fit(self, first_suspects: [Size]) -> Screened? fails Refusal {
  claim if succeeds and result is some(answer) { @is_answer(answer) }
  claim if fails Refusal(refusal) { @may_give(refusal) }

  if @method is not :sweep { return none }
  first = try @first_fit_without(first_suspects)
  used = try first.endings_to_retry()
  run = first.scattered[0]

  start = suspects.start_from_order(@positions, @readings, used, @tolerance)
  wrong = suspects.find(@positions, @readings, used, @tolerance, start)
  left_out = first_suspects.filter(index => not used.has(@readings[index].code))
  learned = try @second_weights_without(wrong + left_out, used)

  // An input in the gap can be off by the gap's width, and that doesn't make it wrong.
  reach = i128(@tolerance.raw) + max(-learned.margins()[run.position].raw, 0)
  far_off = errors_at_indexes(learned, @readings, left_out)
    .filter(reading => reading.error.raw.abs() > reach)
    .sorted_by(reading => reading.error.raw.abs())
    .map(reading => reading.index)

  spoilers = @spoilers_among(far_off, wrong, used)
  @answer_without((wrong + spoilers).sorted(), Endings { bits: run.endings })
}

fn Job.first_fit_without(self, indexes: [Size]) -> Fit? {
  remaining = without(@readings, indexes)
  fit(@positions, remaining, @max_noise_gain, @first_endings(), :shared_by_code) catch _ { none }
}

// Returns none unless the sweep's final fit, without these readings, is to the endings in `used`.
fn Job.second_weights_without(self, indexes: [Size], used: Endings) -> Weights? {
  found = @final_fit(without(@readings, indexes.sorted())) catch _ { return none }
  if found.used == used { found.calibration.weights } else { none }
}

// Each try at putting readings back is a pass over the whole sweep, so a huge one gets only a few.
const max_readings_rechecked = 50_000_000

// A wrong reading in the scattered run is left out anyway, unless it spoils the first fit so much
// that the run no longer stands out. This puts them back, nearest first, and returns those that
// can't go back.
fn Job.spoilers_among(self, take spoilers: List<Size>, wrong: [Size], used: Endings) -> List<Size> {
  var batch = spoilers.size, failures_in_a_row = 0
  for _ in 0..max_readings_rechecked.ceil_div(@readings.size) {
    if failures_in_a_row == spoilers.size { break }
    batch = min(batch, spoilers.size)
    if @second_weights_without(wrong + spoilers[batch..], used) is not none {
      spoilers.remove_range(0, batch)
      failures_in_a_row = 0
    } else if batch > 1 {
      batch /= 2
    } else {
      spoilers.rotate_left(1)
      failures_in_a_row += 1
    }
  }

  spoilers
}

// Whether the remaining readings in `used` are enough to outvote `count` others.
fn Job.can_set_aside(self, count: Size, remaining: [Reading], used: Endings) -> Bool {
  claim if result and count > 0 {
    20 * count <= used.select(remaining).size and is_redundant(used.select(remaining), @positions)
  }

  if count == 0 { return true }
  fitted = remaining.filter(reading => used.has(reading.code))
  count * min_used_per_set_aside <= fitted.size and can_spare_any(@positions, fitted)
}

fn without(readings: [Reading], indexes: [Size]) -> List<Reading> {
  require every i in 1..indexes.size { indexes[i - 1] < indexes[i] }
  claim result == not_listed(readings, indexes)

  var remaining = List<Reading>(), passed = 0
  remaining.reserve(readings.size)
  for index, reading in readings {
    invariant 0 <= passed <= indexes.size
      and every i, listed in indexes { (i < passed) == (listed < index) }

    if passed < indexes.size and indexes[passed] == index {
      passed += 1
    } else {
      remaining.push(reading)
    }
  }

  remaining
}

fn errors_at_indexes(learned: Weights, readings: [Reading], indexes: [Size]) -> List<WrongReading> {
  claim result.size == indexes.size and every i, wrong in result {
    wrong.index == indexes[i]
      and readings.get(wrong.index) is some(reading)
      and wrong.error.raw == reading.reference.raw - learned.value_of(reading.code)
  }

  tables = Decoder.new(learned)
  indexes.map(index => {
    sum = tables.exact(readings[index].code) catch _ { panic("every code was checked first") }
    WrongReading { index, error: Fixed { raw: readings[index].reference.raw - sum.raw } }
  })
}
