// Finds the part of a sweep that's in order, which takes no weights and so can't be dragged.
//
// A sensor that makes no mistakes never gives a lower code for a higher input. A wrong code is
// nearly always out of order, however well a fit could be bent to suit it. Noise puts some good
// readings out of order too, but leaves plenty to fit.

import ./readings { Reading }

// Returns as many readings as can be chosen whose codes never fall as their references rise.
pub fn longest_rise(readings: [Reading]) -> List<Reading> {
  var sorted = copy readings
  sorted.sort_by_int(reading => reading.reference.raw)

  // Of the rises so far that have n + 1 readings, the one with the lowest last code ends at
  // `ends[n]`. `previous` links each reading to the one before it in its rise, or holds -1.
  var ends = List<Int>(), previous = List<Int>()
  for index, reading in sorted {
    length = ends.partition_point(end => sorted[end].code <= reading.code)
    previous.push(if length > 0 { ends[length - 1] } else { -1 })
    if length < ends.size { ends[length] = index } else { ends.push(index) }
  }

  var rise = List<Reading>(), at = ends.last() else -1
  while at >= 0 {
    rise.push(sorted[at])
    at = previous[at]
  }

  rise.reverse()
  rise
}
