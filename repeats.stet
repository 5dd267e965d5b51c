// Picks out forced codes' readings that are likely to be wrong, by comparing them with their
// repeats.
//
// Where one code alone measures a weight, a few wrong readings in every hundred can outnumber its
// good ones. A fit then lands between them, and its errors say nothing about which are right.
// Both functions return rising indexes, for a search to start from.

import ./fixed { Fixed }
import ./readings { Reading }

// With fewer readings than this for each code or spell, tallying them would take much memory and
// show little.
const min_readings_per_tally = 12

// Codes that are forced in turn come round dozens of times. A spell that comes round fewer times
// than this is rare, and is taken for a freeze.
const min_rounds = 12

// If more than one reading in this many stands out, that's the set's pattern and not a fault.
const readings_per_oddity = 10

// A *spell* is all the readings in a row that have one code. When codes are forced in turn, each
// spell comes round again at the same length, and its references agree. This returns all the
// readings of a spell that seldom comes round, and in any other, those that have moved on from its
// first. The readings have to be valid.
pub fn frozen(readings: [Reading], tolerance: Fixed) -> List<Size> {
  var counts = Map<(u64, Int), Int>(), start = 0
  while start < readings.size {
    length = spell_length(readings[start..])
    counts.increment((readings[start].code, length))
    if counts.size > readings.size / min_readings_per_tally { return [] }
    start += length
  }

  var found = List<Size>()
  start = 0
  while start < readings.size {
    length = spell_length(readings[start..])
    first = readings[start]
    is_rare = counts[(first.code, length)] < min_rounds
    for index in start..start + length {
      if is_rare or not can_agree(first.reference.raw, readings[index].reference.raw, tolerance) {
        found.push(index)
      }
    }

    if found.size > readings.size / readings_per_oddity { return [] }
    start += length
  }

  found
}

fn spell_length(readings: [Reading]) -> Int {
  readings.find_where(reading => reading.code != readings[0].code) else readings.size
}

// Returns the readings that aren't among the most of their code's that one sum could fit to within
// `tolerance`. The readings have to be valid.
pub fn outvoted(readings: [Reading], tolerance: Fixed) -> List<Size> {
  var by_code = Map<u64, List<Size>>()
  for index, reading in readings {
    by_code.get_or_insert(reading.code, []).push(index)
    if by_code.size > readings.size / min_readings_per_tally { return [] }
  }

  var found = List<Size>()
  for _, edit indexes in by_code {
    indexes.sort_by_int(index => readings[index].reference.raw)
    (start, end) = fullest_band(indexes.map(index => readings[index].reference.raw), tolerance)
    found.extend(indexes[..start])
    found.extend(indexes[end..])
    if found.size > readings.size / readings_per_oddity { return [] }
  }

  found.sorted()
}

// Returns where the longest stretch of rising references that can agree starts and ends.
fn fullest_band(references: [Int], tolerance: Fixed) -> (Int, Int) {
  var best = (0, 0), start = 0
  for last, reference in references {
    while not can_agree(references[start], reference, tolerance) { start += 1 }
    if last + 1 - start > best.1 - best.0 { best = (start, last + 1) }
  }

  best
}

// Whether two references could both be within `tolerance` of one sum.
fn can_agree(reference: Int, other: Int, tolerance: Fixed) -> Bool {
  (reference - other).abs() <= 2 * i128(tolerance.raw)
}
