// From the normal equations to the readings. Each equation says that the errors of the readings
// that keep one unknown add up to zero, and everything else here follows from that.

part of calibration

// The normal equations for some readings.
spec data Equations {
  readings: List<Reading>,
  positions: PositionCount,
  products: List<List<Int>>,
  moments: List<i128>,
}

spec fn Equations.are_right(self) -> Bool {
  @moments.size == @positions + 1 and every i, moment in @moments {
    moment == moment_of(@readings, @positions, i) and every j in 0..@positions + 1 {
      product_at(@products, i, j) == product_of(@readings, @positions, i, j)
    }
  }
}

spec fn Equations.are_met_by(self, trial: Fractions) -> Bool {
  solves(@products, @moments, trial, @moments.size)
}

spec fn Equations.round_to(self, estimates: [Estimate]) -> Bool {
  estimates.size == @positions + 1 and every trial: Fractions {
    if @are_met_by(trial) {
      every i, estimate in estimates { trial.rounds_to(i, estimate.value.value()) }
    }
  }
}

spec fn holds_estimates(learned: Weights, estimates: [Estimate]) -> Bool {
  estimates.size == learned.positions() + 1
    and learned.raw_offset == estimates[learned.positions()].value.value()
    and every position, weight in learned.raw_weights {
      weight == estimates[position].value.value()
    }
}

// The sum of a trial's errors, over the readings that keep one unknown.
spec fn errors_at(trial: Fractions, positions: Int, readings: [Reading], unknown: Int) -> Int {
  readings.sum(
    reading => kept(reading.code, positions, unknown) * error_of(trial, positions, reading)
  )
}

proof fn products_are_symmetric(readings: [Reading], positions: Int) {
  claim every i in 0..positions + 1 {
    every j in 0..positions + 1 {
      product_of(readings, positions, i, j) == product_of(readings, positions, j, i)
    }
  }
}

proof fn one_more_in_a_row(
  readings: [Reading],
  last: Reading,
  positions: Int,
  trial: Fractions,
  i: Int,
  count: Int,
) {
  claim range_list(0, count).sum(j => product_of(readings + [last], positions, i, j) * trial.at(j))
    == range_list(0, count).sum(j => product_of(readings, positions, i, j) * trial.at(j))
      + kept(last.code, positions, i) * range_list(0, count)
        .sum(j => kept(last.code, positions, j) * trial.at(j))

  if count > 0 {
    one_more_in_a_row(readings, last, positions, trial, i, count - 1)
    prove product_of(readings + [last], positions, i, count - 1)
      == product_of(readings, positions, i, count - 1)
        + kept(last.code, positions, i) * kept(last.code, positions, count - 1)
  }
}

proof fn row_adds_up_errors(readings: [Reading], positions: Int, trial: Fractions, i: Int) {
  claim range_list(0, positions + 1).sum(j => product_of(readings, positions, i, j) * trial.at(j))
    == errors_at(trial, positions, readings, i)
      + moment_of(readings, positions, i) * trial.denominator

  if readings.last() is some(last) {
    earlier = readings[..readings.size - 1]
    prove readings == earlier + [last]
    row_adds_up_errors(earlier, positions, trial, i)
    one_more_in_a_row(earlier, last, positions, trial, i, positions + 1)
    prove moment_of(readings, positions, i)
      == moment_of(earlier, positions, i) + kept(last.code, positions, i) * last.reference.raw
    prove errors_at(trial, positions, readings, i)
      == errors_at(trial, positions, earlier, i)
        + kept(last.code, positions, i) * error_of(trial, positions, last)
  }
}

proof fn equations_cancel_errors(system: Equations, trial: Fractions, count: Int) {
  require system.are_right(), count <= system.positions + 1
  claim solves(system.products, system.moments, trial, count)
    == every i in 0..count { errors_at(trial, system.positions, system.readings, i) == 0 }

  prove every i, moment in system.moments {
    range_list(0, system.moments.size).sum(j => product_at(system.products, i, j) * trial.at(j))
      == errors_at(trial, system.positions, system.readings, i) + moment * trial.denominator
  } by {
    row_adds_up_errors(system.readings, system.positions, trial, i)
  }
}

// If a trial's errors cancel for each unknown that `other` uses, they cancel against its sums too.
proof fn errors_cancel_against(
  readings: [Reading],
  positions: Int,
  trial: Fractions,
  other: Fractions,
) {
  require every i in 0..positions + 1 {
    other.at(i) == 0 or errors_at(trial, positions, readings, i) == 0
  }

  claim readings.sum(
    reading => sum_for(other, positions, reading.code) * error_of(trial, positions, reading)
  ) == 0

  unknowns = range_list(0, positions + 1)
  prove every reading in readings {
    sum_for(other, positions, reading.code) * error_of(trial, positions, reading) == unknowns.sum(
      i => kept(reading.code, positions, i) * other.at(i) * error_of(trial, positions, reading)
    )
  } by {
    sum_scaled(
      unknowns,
      error_of(trial, positions, reading),
      i => kept(reading.code, positions, i) * other.at(i),
      i => kept(reading.code, positions, i) * other.at(i) * error_of(trial, positions, reading),
    )
  }

  prove every i in unknowns {
    readings.sum(
      reading => kept(reading.code, positions, i) * other.at(i)
        * error_of(trial, positions, reading)
    ) == 0
  } by {
    sum_scaled(
      readings,
      other.at(i),
      reading => kept(reading.code, positions, i) * error_of(trial, positions, reading),
      reading => kept(reading.code, positions, i) * other.at(i)
        * error_of(trial, positions, reading),
    )
  }

  sum_by_rows_or_columns(
    readings,
    unknowns,
    (reading, i) => kept(reading.code, positions, i) * other.at(i)
      * error_of(trial, positions, reading),
    reading => sum_for(other, positions, reading.code) * error_of(trial, positions, reading),
    _ => 0,
  )
}

proof fn squares_add_up(readings: [Reading], positions: Int, trial: Fractions) {
  claim squared_errors(trial, positions, readings) >= 0
  claim if squared_errors(trial, positions, readings) == 0 {
    every reading in readings { error_of(trial, positions, reading) == 0 }
  }

  if readings.last() is some(last) {
    earlier = readings[..readings.size - 1]
    squares_add_up(earlier, positions, trial)
  }
}

proof fn unseen_change_is_hidden(system: Equations) {
  require system.are_right()
  require any last in 0..system.moments.size {
    any change: Fractions { is_unseen(system.products, system.moments, change, last) }
  }

  claim not can_distinguish(system.readings, system.positions)

  readings = system.readings
  positions = system.positions
  prove every last in 0..positions + 1 {
    every change: Fractions {
      if is_unseen(system.products, system.moments, change, last) {
        not can_distinguish(readings, positions)
      }
    }
  } by {
    equations_cancel_errors(system, change, last + 1)
    errors_cancel_against(readings, positions, change, change)
    prove squared_errors(change, positions, readings) == 0
    squares_add_up(readings, positions, change)
  }
}

proof fn no_errors_meet_the_equations(system: Equations, trial: Fractions) {
  require system.are_right(),
    every reading in system.readings { error_of(trial, system.positions, reading) == 0 }
  claim system.are_met_by(trial)

  equations_cancel_errors(system, trial, system.positions + 1)
}

proof fn one_solution_distinguishes(system: Equations, estimates: [Estimate]) {
  require system.are_right(), system.round_to(estimates)
  claim can_distinguish(system.readings, system.positions)

  prove every change: Fractions {
    if every reading in system.readings { sum_for(change, system.positions, reading.code) == 0 } {
      every unknown in 0..system.positions + 1 { change.at(unknown) == 0 }
    }
  } by {
    trial = Fractions { numerators: change.numerators, denominator: 0 }

    no_errors_meet_the_equations(system, trial)
  }
}

// For each reading, this is (a - b)² >= 0, where a and b are the two errors over one denominator.
proof fn squares_differ(readings: [Reading], positions: Int, best: Fractions, other: Fractions) {
  claim squared_errors(other, positions, readings) * best.denominator * best.denominator
      - squared_errors(best, positions, readings) * other.denominator * other.denominator
    >= 2 * other.denominator * (
      best.denominator * readings.sum(
        reading => sum_for(other, positions, reading.code) * error_of(best, positions, reading)
      )
        - other.denominator * readings.sum(
          reading => sum_for(best, positions, reading.code) * error_of(best, positions, reading)
        )
    )

  if readings.last() is some(last) {
    earlier = readings[..readings.size - 1]
    squares_differ(earlier, positions, best, other)
    difference = error_of(other, positions, last) * best.denominator
      - error_of(best, positions, last) * other.denominator

    // The reference drops out, which is why only the two trials' sums appear in the claim.
    prove difference
      == sum_for(other, positions, last.code) * best.denominator
        - sum_for(best, positions, last.code) * other.denominator
    prove difference * difference >= 0
  }
}

proof fn solution_has_least_squares(system: Equations, best: Fractions) {
  require system.are_right(), system.are_met_by(best), best.denominator != 0
  claim has_least_squares(best, system.positions, system.readings)

  readings = system.readings
  positions = system.positions
  equations_cancel_errors(system, best, positions + 1)
  errors_cancel_against(readings, positions, best, best)
  prove every other: Fractions {
    squared_errors(best, positions, readings) * other.denominator * other.denominator
      <= squared_errors(other, positions, readings) * best.denominator * best.denominator
  } by {
    errors_cancel_against(readings, positions, best, other)
    squares_differ(readings, positions, best, other)
  }
}

proof fn solution_is_best_fit(system: Equations, estimates: [Estimate], learned: Weights) {
  require system.are_right(), system.round_to(estimates), holds_estimates(learned, estimates)
  require any exact: Fractions { exact.denominator != 0 and system.are_met_by(exact) }
  claim is_best_fit(learned, system.readings)

  prove every exact: Fractions {
    if exact.denominator != 0 and system.are_met_by(exact) { is_best_fit(learned, system.readings) }
  } by {
    solution_has_least_squares(system, exact)
  }
}

spec fn fractions_of(actual: Weights) -> Fractions {
  Fractions {
    numerators: actual.raw_weights.map(weight => Int(weight)) + [actual.raw_offset],
    denominator: 1,
  }
}

proof fn fractions_keep_the_same(actual: Weights, code: u64, count: Int) {
  require count <= actual.positions()
  claim range_list(0, count)
      .sum(i => kept(code, actual.positions(), i) * fractions_of(actual).at(i))
    == actual.kept_below(code, count)

  if count > 0 { fractions_keep_the_same(actual, code, count - 1) }
}

proof fn exact_weights_are_the_solution(
  system: Equations,
  estimates: [Estimate],
  learned: Weights,
) {
  require system.are_right(), system.round_to(estimates), holds_estimates(learned, estimates)
  claim gives_exact_weights(learned, system.readings)

  positions = system.positions
  prove every actual: Weights {
    if actual.positions() == positions and are_exact(system.readings, actual) { learned == actual }
  } by {
    trial = fractions_of(actual)
    prove every reading in system.readings { error_of(trial, positions, reading) == 0 } by {
      fractions_keep_the_same(actual, reading.code, positions)
    }

    no_errors_meet_the_equations(system, trial)
  }
}

proof fn more_readings_agree(used: [Reading], readings: [Reading], learned: Weights) {
  require every reading in used { readings.has(reading) }
  require can_distinguish(used, learned.positions()), gives_exact_weights(learned, used)
  claim can_distinguish(readings, learned.positions()) and gives_exact_weights(learned, readings)
}

proof fn every_ending_selects_all(readings: [Reading]) {
  claim every_ending.select(readings) == readings

  prove every reading in readings { every_ending.has(reading.code) }
}
