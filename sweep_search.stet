// The order in which a sweep with a tolerance tries things.
//
// 1. `screen_sweep` tries all the readings, and searches only if that doesn't settle it.
// 2. `search_sweep` tries one start after another, and keeps the best outcome.
// 3. `try_sweep_from` finds the suspects that one start leads to, and tries up to three proposals.

part of calibration

fn Job.screen_sweep(self) -> Outcome {
  plain = @plain_outcome()
  if plain is :no_answer { return @search_sweep() }
  if plain is not :refused(:unmeasured_gap(_)) { return plain }

  // A refusal for a gap gives way to an answer, but to nothing else. A wrong reading that only the
  // second fit uses may be all that kept it from measuring the gap.
  second = @second_fit_outcome([])
  if second is :answer(_) { return second }

  // One that only the first fit uses may have sent the second to the wrong readings.
  if @agree(@readings) { return plain }
  searched = @search_sweep()
  if searched is :answer(_) { searched } else { plain }
}

// Starts with no suspects, which usually does well enough.
fn Job.search_sweep(self) -> Outcome {
  claim @may_end_in(result)

  var best = @try_sweep_from([])
  if @is_good_enough(best) { return best }

  for start in @other_sweep_starts(best) {
    outcome = @try_sweep_from(start)
    if outcome.is_better_than(best) { best = outcome }
    if @is_good_enough(best) { break }
  }

  best
}

// Returns other suspects to start from, in order, once the first start has had this poor outcome.
fn Job.other_sweep_starts(self, first: Outcome) -> List<List<Size>> {
  used = @first_endings()
  var starts = suspects.starts_from_leverage(@positions, @readings, used)
  starts.insert(0, suspects.start_from_order(@positions, @readings, used, @tolerance))

  // Flips of a bit that's seldom kept can outnumber its good readings, and agree that it weighs
  // nothing. No sensor's weight does, so the readings that were blamed get their turn.
  if first is :refused(:implausible(_)) {
    blamed = suspects.find(@positions, @readings, used, @tolerance)
    starts.append(suspects.starts_from_leverage(@positions, @readings, used, blamed))
  }

  starts
}

fn Job.try_sweep_from(self, start: [Size]) -> Outcome {
  claim @may_end_in(result)

  // If a low gap calls for a second fit, that says best which readings are wrong. Otherwise it's
  // the suspects as they are.
  found = suspects.find(@positions, @readings, @first_endings(), @tolerance, start)
  var outcome = @second_fit_outcome(found)
  if outcome is :no_answer { outcome = @outcome_of(Proposal { wrong: found }) }
  if outcome is :answer(_) { return outcome }

  // The suspects may include a wide gap's inputs, without which its run doesn't stand out.
  fewer = @beyond_any_gap(found)
  if fewer.size == found.size { return outcome }
  retried = @second_fit_outcome(fewer)
  if retried is :answer(_) { retried } else { outcome }
}

// Returns those of the suspects that no gap could put so far off. Without a fit to judge by, that's
// all of them.
fn Job.beyond_any_gap(self, indexes: [Size]) -> List<Size> {
  first = @first_fit_without(indexes) else return copy indexes
  bounds = GapBounds.new(first.calibration.weights, @tolerance)
  errors_at_indexes(first.calibration.weights, @readings, indexes)
    .filter(wrong => not bounds.fits_widest_gap(@code_of(wrong), wrong.error))
    .map(wrong => wrong.index)
}
