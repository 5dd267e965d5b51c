// Reference readings, and the terms in which claims describe a fit to them.
//
// A fit's unknowns are each position's weight and then the offset, which every code keeps.

import ./fixed { Fixed }
import ./least_squares { Fractions }
import ./weights { Weights }

// The code that a sensor gave for a known input.
pub data Reading { code: u64, reference: Fixed }

// 1 if a code keeps an unknown, and otherwise 0.
pub spec fn kept(code: u64, positions: Int, unknown: Int) -> Int {
  if unknown == positions or has_bit(code, unknown) { 1 } else { 0 }
}

// How many readings keep both unknowns.
pub spec fn product_of(readings: [Reading], positions: Int, i: Int, j: Int) -> Int {
  readings.sum(reading => kept(reading.code, positions, i) * kept(reading.code, positions, j))
}

// The sum of the references whose codes keep an unknown.
pub spec fn moment_of(readings: [Reading], positions: Int, unknown: Int) -> Int {
  readings.sum(reading => kept(reading.code, positions, unknown) * reading.reference.raw)
}

// What a code stands for under some trial weights and offset, times their denominator.
pub spec fn sum_for(trial: Fractions, positions: Int, code: u64) -> Int {
  range_list(0, positions + 1).sum(unknown => kept(code, positions, unknown) * trial.at(unknown))
}

// Whether every change to the weights or the offset would change the sum for some reading's code.
pub spec fn can_distinguish(readings: [Reading], positions: Int) -> Bool {
  every change: Fractions {
    if every reading in readings { sum_for(change, positions, reading.code) == 0 } {
      every unknown in 0..positions + 1 { change.at(unknown) == 0 }
    }
  }
}

// How far a trial's sum is above a reading's reference, times its denominator.
pub spec fn error_of(trial: Fractions, positions: Int, reading: Reading) -> Int {
  sum_for(trial, positions, reading.code) - reading.reference.raw * trial.denominator
}

pub spec fn squared_errors(trial: Fractions, positions: Int, readings: [Reading]) -> Int {
  readings.sum(reading => error_of(trial, positions, reading) * error_of(trial, positions, reading))
}

// Whether no other fractions have a smaller sum of squared errors. Each side is multiplied by the
// other's denominator, so as not to divide.
pub spec fn has_least_squares(best: Fractions, positions: Int, readings: [Reading]) -> Bool {
  best.denominator != 0 and every other: Fractions {
    squared_errors(best, positions, readings) * other.denominator * other.denominator
      <= squared_errors(other, positions, readings) * best.denominator * best.denominator
  }
}

// Whether each weight and the offset is that of a least-squares fit, to the nearest Fixed.
pub spec fn is_best_fit(learned: Weights, readings: [Reading]) -> Bool {
  any best: Fractions {
    has_least_squares(best, learned.positions(), readings) and is_rounding_of(learned, best)
  }
}

pub spec fn is_rounding_of(learned: Weights, exact: Fractions) -> Bool {
  exact.rounds_to(learned.positions(), learned.raw_offset)
    and every position, weight in learned.raw_weights { exact.rounds_to(position, weight) }
}

// Whether each reference is exactly what its code stands for under these weights.
pub spec fn are_exact(readings: [Reading], actual: Weights) -> Bool {
  every reading in readings { reading.reference.raw == actual.value_of(reading.code) }
}
