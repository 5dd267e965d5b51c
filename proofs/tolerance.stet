// What the steps of a search pass on about an answer or a refusal.

part of calibration

spec fn Job.is_answer(self, found: Screened) -> Bool {
  remaining = found.remaining_of(@readings)
  @is_plain_answer_for(remaining, found.calibration)
    and found.lists_wrong_readings(@readings, @tolerance)
    and match @method {
      :sweep => (any used: Endings { found.rests_on(used.select(remaining), @tolerance) })
        and every wrong in found.set_aside {
          @readings.get(wrong.index) is some(reading) and 0b0000 < reading.code & 15 < 0b1111
        }
      :forced_codes => found.rests_on(remaining, @tolerance)
    }
}

// Whether the call without a tolerance gives this calibration for these readings.
spec fn Job.is_plain_answer_for(self, readings: [Reading], calibration: Calibration) -> Bool {
  @method.calibrate(@positions, readings, @max_noise_gain) returns same and same == calibration
}

spec fn Job.is_indistinguishable(self) -> Bool {
  are_valid(@readings, @positions)
    and not can_distinguish(@first_endings().select(@readings), @positions)
}

spec fn Job.may_give(self, refusal: Refusal) -> Bool {
  match refusal {
    :stray_bits(_) | :reference_too_large(_) => not are_valid(@readings, @positions)
    :indistinguishable(_) => @is_indistinguishable()
    else => true
  }
}

spec fn Job.may_end_in(self, outcome: Outcome) -> Bool {
  match outcome {
    :answer(found) => @is_answer(found)
    :refused(refusal) => @may_give(refusal)
    :no_answer => true
  }
}

proof fn none_listed(readings: [Reading], indexes: [Size]) {
  claim if indexes.is_empty() { not_listed(readings, indexes) == readings }

  if readings.size > 0 { none_listed(readings[..readings.size - 1], indexes) }
}
