// Judges whether the readings that a sweep would set aside could be good ones, in a gap.
//
// An input that's far from its code's sum still isn't past the sum of the next code on that side,
// or the sensor would have given that one. A flipped bit or a wild reference nearly always is.

part of calibration

// Fits the sweep again with each reading put back that could be good, since setting those aside may
// have removed the signs of a gap. It returns none if there's no such reading, or no fit.
fn Job.fit_with_good_put_back(self, set_aside: [WrongReading], found: Fit) -> Fit? {
  learned = found.calibration.weights
  surely_wrong = set_aside.filter(wrong => {
    position = @position_crossed(wrong, learned) else return true
    wrong.error.raw.abs() - @tolerance.raw >= stride(learned, position)
  })

  if surely_wrong.size == set_aside.size { return none }
  remaining = without(@readings, surely_wrong.map(wrong => wrong.index))
  @final_fit(remaining) catch _ { none }
}

// Whether a gap that the weights show could account for one of these readings.
fn Job.blames_gap_inputs(self, set_aside: [WrongReading], found: Fit) -> Bool {
  set_aside.any(
    wrong => @is_in_fitted_gap(wrong, found) or @may_be_in_end_gap(wrong, found.calibration.weights)
  )
}

// A gap's inputs end in one of two runs, which are each other's opposites. If the fit uses both, it
// hasn't found which, so any reading between the sums on either side of the gap could be one. Such
// a fit places those sums only to about half a step.
fn Job.is_in_fitted_gap(self, wrong: WrongReading, found: Fit) -> Bool {
  learned = found.calibration.weights
  code = @readings[wrong.index].code
  position = @position_crossed(wrong, learned) else return false
  position > 0
    and found.used.has(code)
    and found.used.has(~code)
    and learned.margins()[position].raw < 0
    and wrong.error.raw.abs() < stride(learned, position) + learned.step().raw / 2
}

// A gap at position 1 or 2 may be met only at an end of the range, where every other decision
// agrees. That's too seldom to scatter a run, so the sweep fits those readings, but they aren't
// wrong.
fn Job.may_be_in_end_gap(self, wrong: WrongReading, learned: Weights) -> Bool {
  code = @readings[wrong.index].code
  learned.gaps().any(gap => {
    bit = u64(1) << gap.position
    (code == bit or code == learned.largest_code() ^ bit)
      and gap.width > learned.step()
      and wrong.error.raw.abs() - gap.width.raw <= @tolerance.raw
  })
}

// Returns those of a sweep's suspects that no gap could put so far off, or none if that's all of
// them. A gap is narrower than its weight, and its inputs drag a fit so as to err on both sides.
fn Job.beyond_low_gaps(self, indexes: [Size]) -> List<Size>? {
  learned = (try @first_fit_without(indexes)).calibration.weights
  amounts = learned.list()
  beyond = errors_at_indexes(learned, @readings, indexes).filter(wrong => {
    code = @readings[wrong.index].code
    run_length = max(code.trailing_zeros(), (~code).trailing_zeros())
    wrong.error.raw.abs() - @tolerance.raw > amounts[run_length].raw
  })

  if beyond.size < indexes.size { beyond.map(wrong => wrong.index) } else { none }
}

// The highest position that differs between a reading's code and the next one on the side of its
// reference, if there is one.
fn Job.position_crossed(self, wrong: WrongReading, learned: Weights) -> Int? {
  code = @readings[wrong.index].code
  position = if wrong.error.raw > 0 { (~code).trailing_zeros() } else { code.trailing_zeros() }
  if position < learned.positions() { position } else { none }
}

// How far the sum rises from a code that keeps every weight below this position to the next code.
fn stride(learned: Weights, position: Int) -> Int {
  learned.step().raw - learned.margins()[position].raw
}
