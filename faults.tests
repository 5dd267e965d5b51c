// Helpers that make some readings wrong, and take them out again.

import random
import ./readings { Reading }
import ./samples { random_code, units }

pub fn with_reference(take readings: List<Reading>, index: Int, reference: F64) -> List<Reading> {
  readings[index].reference = units(reference)
  readings
}

pub fn first_ending_in(readings: [Reading], mask: u64, ending: u64) -> Int {
  readings.find_where(reading => reading.code & mask == ending) else panic("the sweep has one")
}

pub fn two_percent_of(count: Int, is_burst: Bool, edit rng: random.Rng) -> List<Int> {
  every_index = List.filled_by(count, i => i)
  start = rng.below(count - count / 50 + 1)
  if is_burst {
    copy every_index[start..start + count / 50]
  } else {
    rng.sample(every_index, count / 50)
  }
}

pub type Fault = one_bit_flips | any_bit_flips | garbled | stuck | shifted | wild | settling

pub fn spoil(
  edit readings: [Reading],
  wrong: [Int],
  fault: Fault,
  positions: Int,
  edit rng: random.Rng,
) {
  bit = u64(1) << rng.below(positions)
  stuck = random_code(positions, edit rng)
  shift = rng.below(1 << (25 + rng.below(30))) * (2 * rng.below(2) - 1)
  for nth, index in wrong {
    edit reading = readings[index]
    match fault {
      :one_bit_flips => reading.code ^= bit
      :any_bit_flips => reading.code ^= u64(1) << rng.below(positions)
      :garbled => reading.code = random_code(positions, edit rng)
      :stuck => reading.code = stuck
      :shifted => reading.reference.raw += shift
      :wild => reading.reference.raw += (1 << rng.below(56)) * (2 * rng.below(2) - 1)
      :settling => reading.reference.raw += shift >> min(nth / 2, 63)
    }
  }
}

pub fn deleting(readings: [Reading], indexes: [Int]) -> List<Reading> {
  var remaining = copy readings
  for index in indexes.sorted().reversed() { remaining.remove(index) }
  remaining
}
