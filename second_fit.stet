// Looks for wrong readings in a sweep that a low gap makes fit twice.
//
// The first fit shows which run the gap has scattered, and the second leaves that run out. So wrong
// readings are looked for among the second fit's endings. One in the scattered run is left out
// anyway, unless it's a *spoiler*, which drags the first fit so far that the run doesn't stand out.

part of calibration

// `first_suspects` are the readings that disagree with the first fit.
fn Job.second_fit_outcome(self, first_suspects: [Size]) -> Outcome {
  @outcome_of(@propose_for_second_fit(first_suspects) else return :no_answer)
}

// Returns none unless the sweep gets a second fit once its suspects are gone.
fn Job.propose_for_second_fit(self, first_suspects: [Size]) -> Proposal? {
  first = try @first_fit_without(first_suspects)
  used = try first.endings_to_retry()
  run = first.scattered[0]

  start = suspects.start_from_order(@positions, @readings, used, @tolerance)
  wrong = suspects.find(@positions, @readings, used, @tolerance, start)
  left_out = first_suspects.filter(index => not used.has(@readings[index].code))
  learned = try @second_weights_without(wrong + left_out, used)

  bounds = GapBounds.new(learned, @tolerance)
  far_off = errors_at_indexes(learned, @readings, left_out)
    .filter(reading => not bounds.fits_gap_at(run.position, reading.error))
    .sorted_by(reading => reading.error.raw.abs())
    .map(reading => reading.index)

  spoilers = @spoilers_among(far_off, wrong, used)
  Proposal { wrong, spoilers }
}

fn Job.first_fit_without(self, indexes: [Size]) -> Fit? {
  remaining = without(@readings, indexes)
  fit(@positions, remaining, @max_noise_gain, @first_endings(), :shared_by_code) catch _ { none }
}

// Returns none unless the sweep's final fit, without these readings, is to the endings in `used`.
fn Job.second_weights_without(self, indexes: [Size], used: Endings) -> Weights? {
  found = @final_fit(without(@readings, indexes.sorted())) catch _ { return none }
  if found.used == used { found.calibration.weights } else { none }
}

// Each try at putting readings back is a pass over the whole sweep, so a huge one gets only a few.
const max_readings_rechecked = 50_000_000

// Puts the possible spoilers back, in the order given, and returns those that can't go back.
fn Job.spoilers_among(self, take spoilers: List<Size>, wrong: [Size], used: Endings) -> List<Size> {
  var batch = spoilers.size, failures_in_a_row = 0
  for _ in 0..max_readings_rechecked.ceil_div(@readings.size) {
    if failures_in_a_row == spoilers.size { break }
    batch = min(batch, spoilers.size)
    if @second_weights_without(wrong + spoilers[batch..], used) is not none {
      spoilers.remove_range(0, batch)
      failures_in_a_row = 0
    } else if batch > 1 {
      batch /= 2
    } else {
      spoilers.rotate_left(1)
      failures_in_a_row += 1
    }
  }

  spoilers
}
