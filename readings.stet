// Reference readings, and the totals that a least-squares fit takes from them.
//
// A fit's unknowns are each position's weight and then the offset, which every code keeps.

import ./fixed { Fixed }

// The code that a sensor gave for a known input.
pub data Reading { code: u64, reference: Fixed }

// 1 if a code keeps an unknown, and otherwise 0.
pub spec fn kept(code: u64, positions: Int, unknown: Int) -> Int {
  if unknown == positions or has_bit(code, unknown) { 1 } else { 0 }
}

// How many readings keep both unknowns.
pub spec fn product_of(readings: [Reading], positions: Int, i: Int, j: Int) -> Int {
  readings.sum(reading => kept(reading.code, positions, i) * kept(reading.code, positions, j))
}

// The sum of the references whose codes keep an unknown.
pub spec fn moment_of(readings: [Reading], positions: Int, unknown: Int) -> Int {
  readings.sum(reading => kept(reading.code, positions, unknown) * reading.reference.raw)
}
