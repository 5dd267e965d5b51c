// The order in which forced codes with a tolerance try things.
//
// 1. `screen_forced_codes` tries all the readings, and searches only if that doesn't settle it.
// 2. `search_forced_codes` tries one start after another, and keeps the best outcome.
// 3. `try_forced_codes_from` proposes the suspects that one start leads to.

part of calibration

fn Job.screen_forced_codes(self) -> Outcome {
  plain = @plain_outcome()
  if plain is :no_answer { @search_forced_codes() } else { plain }
}

// Starts from the readings that their repeats outvote, then without those, and then from the
// readings that have the most pull on the fit.
fn Job.search_forced_codes(self) -> Outcome {
  claim @may_end_in(result)

  standing = @standing_suspects()
  outvoted = repeats.outvoted(@readings, @tolerance)
  var best = @try_forced_codes_from(merged(standing, outvoted))
  if @is_good_enough(best) { return best }

  var starts = suspects.starts_from_leverage(@positions, @readings, every_ending)
  if not outvoted.is_empty() { starts.insert(0, []) }
  for start in starts {
    outcome = @try_forced_codes_from(merged(standing, start))
    if outcome.is_better_than(best) { best = outcome }
    if @is_good_enough(best) { break }
  }

  best
}

// The readings of a frozen code, which every start suspects. Otherwise they could win by number,
// and the cheapest answer would be a wrong one.
fn Job.standing_suspects(self) -> List<Size> {
  found = repeats.frozen(@readings, @tolerance)
  can_go = found.is_empty() or distinguishes(Totals.new(@positions).plus(without(@readings, found)))
  if can_go { found } else { [] }
}

fn Job.try_forced_codes_from(self, start: [Size]) -> Outcome {
  wrong = suspects.find(@positions, @readings, every_ending, @tolerance, start)
  @outcome_of(Proposal { wrong })
}
