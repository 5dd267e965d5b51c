// Judges how far the errors in the readings could move a fit's weights.

import ./endings { Endings }
import ./least_squares { Estimate }
import ./readings { Reading }
import ./weights { Position, PositionCount }

// Each reading of a forced code is a fresh measurement, so repeats average their errors away. In a
// sweep, the error is mostly the sensor's rounding, which a repeat of the code can share.
pub type Errors = independent | shared_by_code

// Returns the positions whose weights would have more than `limit` times a reading's error.
// `estimates` is the fit to the readings in `used`, with the offset last.
pub fn uncertain_positions(
  positions: PositionCount,
  estimates: [Estimate],
  readings: [Reading],
  used: Endings,
  errors: Errors,
  limit: F64,
) -> List<Position> {
  require estimates.size == positions + 1

  var variances = List.filled_by(positions, position => estimates[position].covariances[position])

  // Sharing multiplies a variance by no more than the most times that a code comes up. That clears
  // a thorough sweep without sorting its codes.
  if errors == :shared_by_code {
    most_repeats = F64(bound_on_repeats(readings, used))
    if variances.any(variance => (variance * most_repeats).sqrt() > limit) {
      add_shared_errors(estimates, readings, used, edit variances)
    }
  }

  var uncertain = List<Position>()
  for position in 0..positions {
    if variances[position].sqrt() > limit { uncertain.push(position) }
  }

  uncertain
}

// No code comes up more often than its lowest twelve bits do.
fn bound_on_repeats(readings: [Reading], used: Endings) -> Int {
  var counts = [0; 4096]
  for reading in readings { counts[Int(reading.code & 4095)] += 1 }

  var most = 0
  for low_bits, count in counts {
    if used.has(u64(low_bits)) { most = max(most, count) }
  }

  most
}

// If an error in one reading moves a weight by `pull`, then n such readings add n × pull² to its
// variance, or n² × pull² when they share one error. This adds the difference.
fn add_shared_errors(
  estimates: [Estimate],
  readings: [Reading],
  used: Endings,
  edit variances: [F64],
) {
  var codes =
    readings.filter_map(reading => if used.has(reading.code) { reading.code } else { none })
  codes.sort()
  for repeats in codes.chunks_by(code => code) {
    if repeats.size == 1 { continue }
    count = F64(repeats.size)
    pulls = pulls_of(estimates, repeats[0])
    for position, edit variance in variances {
      variance += count * (count - 1.0) * pulls[position].powi(2)
    }
  }
}

// How far each unknown moves when the reference of one reading with this code rises by 1.
fn pulls_of(estimates: [Estimate], code: u64) -> List<F64> {
  offset = estimates.size - 1
  var pulls = copy estimates[offset].covariances
  for position in 0..offset {
    if (code >> position) & 1 == 0 { continue }
    for unknown, edit pull in pulls { pull += estimates[position].covariances[unknown] }
  }

  pulls
}

// How far the sum for this code then moves.
pub fn leverage_of(estimates: [Estimate], code: u64) -> F64 {
  offset = estimates.size - 1
  pulls = pulls_of(estimates, code)
  var leverage = pulls[offset]
  for position in 0..offset { leverage += pulls[position] * F64((code >> position) & 1) }
  leverage
}
