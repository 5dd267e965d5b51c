// Judges all of a job's readings, or all but those that a search proposes to set aside. Every
// answer comes from here, with its rules checked, so a search can't return one that breaks them.

part of calibration

// After `no_answer` a search may yet find one. If it doesn't, the readings are inconsistent.
type Outcome = answer(Screened) | refused(Refusal) | no_answer

fn Outcome.into_answer(take self) -> Screened fails Refusal | Inconsistent {
  match take self {
    :answer(found) => found
    :refused(refusal) => fail refusal
    :no_answer => fail Inconsistent {}
  }
}

// The best answer sets aside the fewest readings. Any answer beats a refusal, and a refusal at
// least says what's wrong.
fn Outcome.is_better_than(self, other: Outcome) -> Bool {
  match other {
    :answer(rival) => self is :answer(found) and found.set_aside.size < rival.set_aside.size
    :refused(_) => self is :answer(_)
    :no_answer => self is not :no_answer
  }
}

// An answer that blames more than one reading in this many may have blamed the good ones.
const readings_per_usual_fault = 50

// Whether a search can stop at this outcome.
fn Job.is_good_enough(self, outcome: Outcome) -> Bool {
  outcome is :answer(found) and found.set_aside.size <= @readings.size / readings_per_usual_fault
}

// Calibrates with all the readings. This has to come before any search, since it's what refuses
// invalid readings and indistinguishable weights, and since its answer always stands.
fn Job.plain_outcome(self) -> Outcome {
  claim @may_end_in(result)
  claim (result is :refused(:stray_bits(_) | :reference_too_large(_)))
    == not are_valid(@readings, @positions)
  claim (result is :refused(:indistinguishable(_))) == @is_indistinguishable()
  claim if @method.calibrate(@positions, @readings, @max_noise_gain) returns usual
      and usual.worst_error <= @tolerance {
    result is :answer(found) and found.calibration == usual and found.set_aside.is_empty()
  }

  proof none_listed(@readings, [])
  proof every_ending_selects_all(@readings)
  found = @final_fit(@readings) catch refusal {
    // Wrong readings may be behind these two, unless the readings agree.
    if refusal is :uncertain(_) | :implausible(_) and not @agree(@readings) { return :no_answer }
    return :refused(refusal)
  }

  if found.calibration.worst_error > @tolerance { return :no_answer }
  @conclude(found, [])
}

// The readings that a search would set aside, by index.
type Proposal {
  // Those that the final fit would use.
  wrong: List<Size>,
  // Those that only a sweep's first fit would use, and would be spoiled by. See second_fit.stet.
  spoilers: List<Size> = [],
}

// Calibrates without a proposal's readings. It's refused only if it would be an answer but for that
// refusal. The readings have to be valid.
fn Job.outcome_of(self, proposal: Proposal) -> Outcome {
  claim @may_end_in(result)

  indexes = merged(proposal.wrong, proposal.spoilers)
  remaining = without(@readings, indexes)
  first = @first_endings()
  proof every_ending_selects_all(remaining)
  found = @final_fit(remaining) catch refusal {
    is_final = refusal is :uncertain(_) | :implausible(_)
      and @agree(remaining)
      and @can_set_aside(indexes.size, remaining, first)
    return if is_final { :refused(refusal) } else { :no_answer }
  }

  if found.calibration.worst_error > @tolerance { return :no_answer }

  // A sweep doesn't set aside what it would leave out anyway.
  if not proposal.wrong.all(index => found.used.has(@readings[index].code)) { return :no_answer }
  if not proposal.spoilers.all(index => first.has(@readings[index].code)) { return :no_answer }
  prove if @method is :sweep {
    every index in indexes {
      @readings.get(index) is some(reading) and 0b0000 < reading.code & 15 < 0b1111
    }
  }

  set_aside = errors_at_indexes(found.calibration.weights, @readings, indexes)
  if set_aside.any(wrong => wrong.error.raw.abs() <= @tolerance.raw) { return :no_answer }
  if not @can_set_aside(indexes.size, remaining, found.used) { return :no_answer }
  @conclude(found, set_aside)
}

// With fewer than this in the final fit for each one set aside, the tolerance is probably too
// tight.
const min_used_per_set_aside = 20

// Whether the remaining readings in `used` are enough to outvote `count` others.
fn Job.can_set_aside(self, count: Size, remaining: [Reading], used: Endings) -> Bool {
  claim if result and count > 0 {
    20 * count <= used.select(remaining).size and is_redundant(used.select(remaining), @positions)
  }

  if count == 0 { return true }
  fitted = remaining.filter(reading => used.has(reading.code))
  count * min_used_per_set_aside <= fitted.size and can_spare_any(@positions, fitted)
}

// A fit that has passed every other check is the answer, unless a sweep's gaps stand in its way.
fn Job.conclude(self, found: Fit, take set_aside: List<WrongReading>) -> Outcome {
  if @method is :sweep {
    if found.unmeasured_gap() is some(position) { return :refused(:unmeasured_gap(position)) }

    bounds = GapBounds.new(found.calibration.weights, @tolerance)
    refit = @fit_with_good_put_back(set_aside, bounds)
    if refit is some(fuller) and fuller.unmeasured_gap() is some(position) {
      return :refused(:unmeasured_gap(position))
    }

    if @blames_gap_inputs(set_aside, bounds, found.used) { return :no_answer }
  }

  :answer(Screened { calibration: found.calibration, set_aside })
}

// Fits the sweep again with each reading put back that could be good, since setting those aside may
// have removed the signs of a gap. It returns none if there's no such reading, or no fit.
fn Job.fit_with_good_put_back(self, set_aside: [WrongReading], bounds: GapBounds) -> Fit? {
  surely_wrong = set_aside.filter(wrong => not bounds.could_be_good(@code_of(wrong), wrong.error))
  if surely_wrong.size == set_aside.size { return none }
  remaining = without(@readings, surely_wrong.map(wrong => wrong.index))
  @final_fit(remaining) catch _ { none }
}

// Whether a gap that the weights show could account for one of these readings.
fn Job.blames_gap_inputs(
  self,
  set_aside: [WrongReading],
  bounds: GapBounds,
  used: Endings,
) -> Bool {
  set_aside.any(wrong => {
    code = @code_of(wrong)
    bounds.is_in_fitted_gap(code, wrong.error, used) or bounds.is_in_end_gap(code, wrong.error)
  })
}
