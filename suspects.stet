// Searches for the readings that disagree with the rest. It only proposes them, and its caller
// has to check the answer.
//
// A wrong reading drags a fit toward itself, so at first good readings can be far off too. The
// search takes out the worst and fits again, until the rest agree. Then it lets back in any that
// were only off because of that drag.

import ./endings { Endings }
import ./fixed { Fixed }
import ./least_squares { Estimate }
import ./noise { leverage_of }
import ./order { longest_rise }
import ./readings { Reading }
import ./totals { Totals }
import ./weights { PositionCount }

// An answer may set aside one reading in 21. This leaves room for good ones that come back later.
const readings_per_suspect = 10

// The suspects usually settle in one round. Rounding could make them swap back and forth forever.
const max_settling_rounds = 32

// Returns the indexes, in rising order, of the readings in `used` that seem to be further off than
// `tolerance`. If too many are, it returns the worst. It begins by suspecting those in `start`.
// The readings have to be valid.
pub fn find(
  positions: PositionCount,
  readings: [Reading],
  used: Endings,
  tolerance: Fixed,
  start: [Size] = [],
) -> List<Size> {
  (suspects, _) = Search.new(positions, readings, used, tolerance).run(start) else return []
  suspects
}

// Returns suspects for `find` to start from in a sweep, which are those that disagree with a fit to
// the readings that are in order. It returns no suspects if that fit is no use.
pub fn start_from_order(
  positions: PositionCount,
  readings: [Reading],
  used: Endings,
  tolerance: Fixed,
) -> List<Size> {
  rise = longest_rise(readings)
  (_, trial) = Search.new(positions, rise, used, tolerance).run([]) else return []
  search = Search.new(positions, readings, used, tolerance)
  far_off = search.far_off(trial)
  if far_off.size <= search.max_suspects { far_off } else { [] }
}

// Each start suspects one reading in this many. A search stops at the first start that does well,
// so 1 in 40 comes first, since it just covers 2% of wrong codes. 1 in 20 covers as many as an
// answer may set aside. The last two suspect fewer, to spare good codes that are rare too.
const leverage_divisors = [40, 20, 80, 160]

// A wrong code that's unlike the good ones can pull a fit all the way to itself, so that good
// readings take the blame. This returns other suspects for `find` to start from, which are the
// readings that have the most pull on their own sums. Those in `blamed` aren't counted or
// suspected.
pub fn starts_from_leverage(
  positions: PositionCount,
  readings: [Reading],
  used: Endings,
  blamed: [Size] = [],
) -> List<List<Size>> {
  passed_over = Set.of(blamed)
  var counted = List<Size>()
  for index, reading in readings {
    if used.has(reading.code) and not passed_over.has(index) { counted.push(index) }
  }

  sums = Totals.at_indexes(positions, readings, counted)
  estimates = least_squares.solve(sums.products(), sums.moments()) catch _ { return [] }
  var ranked = counted.map(index => (leverage_of(estimates, readings[index].code), index))
  ranked.sort_by(((leverage, _)) => -leverage)

  leverage_divisors
    .filter(divisor => divisor <= ranked.size)
    .map(divisor => ranked[..ranked.size / divisor].map(((_, index)) => index).sorted())
}

// Whether the readings in `used` are all within `tolerance` of their best fit, even if no sensor
// could have its weights. The readings have to be valid.
pub fn agree(
  positions: PositionCount,
  readings: [Reading],
  used: Endings,
  tolerance: Fixed,
) -> Bool {
  search = Search.new(positions, readings, used, tolerance)
  search.fit_without([]) is some(trial) and search.far_off(trial).is_empty()
}

// `products` and `moments` are for all the readings in `used`, so that a fit without the suspects
// only has to add up the suspects.
type Search {
  positions: PositionCount,
  readings: [Reading],
  used: Endings,
  tolerance: Fixed,
  max_suspects: Int,
  products: List<List<Int>>,
  moments: List<i128>,
}

fn Search.new(
  positions: PositionCount,
  readings: [Reading],
  used: Endings,
  tolerance: Fixed,
) -> Search {
  sums = Totals.new(positions).plus(readings, used)
  Search {
    positions,
    readings,
    used,
    tolerance,
    max_suspects: sums.count / readings_per_suspect,
    products: sums.products(),
    moments: sums.moments(),
  }
}

// Returns the suspects that a search from `start` ends with, and the fit without them.
fn Search.run(self, start: [Size]) -> (List<Size>, Trial)? {
  var suspects = copy start
  var trial = try @fit_without(suspects)
  while suspects.size < @max_suspects {
    worst = @worst_of(trial, suspects)
    if worst.is_empty() { break }
    (more, next) = @take_out(worst, suspects, trial) else break
    suspects = more
    trial = next
  }

  for _ in 0..max_settling_rounds {
    far_off = @far_off(trial)
    if far_off == suspects or far_off.size > @max_suspects { break }
    trial = @fit_without(far_off) else break
    suspects = far_off
  }

  (suspects, trial)
}

// Returns none if the other readings can't distinguish the weights.
fn Search.fit_without(self, suspects: [Size]) -> Trial? {
  sums = Totals.at_indexes(@positions, @readings, suspects)
  var products = @products, moments = @moments
  for i, row in sums.products() {
    for j, product in row { products[i][j] -= product }
  }

  for i, moment in sums.moments() { moments[i] -= moment }
  Trial.of(least_squares.solve(products, moments) catch _ { return none })
}

// Returns the readings that could be the next suspects, worst first. They're further off than the
// tolerance, and over half as far off as the worst that isn't a suspect yet.
fn Search.worst_of(self, trial: Trial, suspects: [Size]) -> List<Size> {
  var found = List<(i128, Size)>(), bar = i128(@tolerance.raw), passed = 0
  for index, reading in @readings {
    if passed < suspects.size and suspects[passed] == index {
      passed += 1
    } else if @used.has(reading.code) {
      distance = trial.distance(reading)
      if distance <= bar { continue }
      found.push((distance, index))
      bar = max(bar, distance / 2)
    }
  }

  found.retain(((distance, _)) => distance > bar)
  found.sort_by(((distance, _)) => -distance)
  found.first_items(@max_suspects - suspects.size).map(((_, index)) => index)
}

// Adds the first of `worst` to the suspects, and fits again. Where few readings measure a weight,
// the wrong ones can make all of them look bad. So it takes fewer if some weight would lose over
// half of its evidence, and the good ones then come right.
fn Search.take_out(self, worst: [Size], suspects: [Size], before: Trial) -> (List<Size>, Trial)? {
  var count = worst.size
  while count > 0 {
    more = (suspects + worst[..count]).sorted()
    if @fit_without(more) is some(trial) and (count == 1 or trial.is_half_as_sure_as(before)) {
      return (more, trial)
    }

    count /= 2
  }

  none
}

fn Search.far_off(self, trial: Trial) -> List<Size> {
  var found = List<Size>()
  for index, reading in @readings {
    if @used.has(reading.code) and trial.distance(reading) > @tolerance.raw { found.push(index) }
  }

  found
}

// A fit along the way. Wrong readings can make its weights negative or huge, which a Decoder
// doesn't allow. `tables[byte][bits]` is the sum of the weights that `bits` keeps in that byte.
type Trial { tables: List<[i128; 256]>, offset: i128, variances: List<F64> }

// Up to this many bits, an offset and 64 weights add up within an i128.
const max_trial_bits = 120

fn Trial.of(estimates: [Estimate]) -> Trial? {
  var amounts = List<i128>()
  for estimate in estimates {
    if estimate.value.magnitude.bit_length() > max_trial_bits { return none }
    amounts.push(try estimate.value.to_i128())
  }

  offset = amounts.pop() else panic("the offset is the last unknown")
  var tables = List.filled(amounts.size.ceil_div(8), [i128(0); 256])
  for position, amount in amounts {
    for bits, edit sum in tables[position / 8] {
      if (bits >> (position % 8)) & 1 == 1 { sum += amount }
    }
  }

  Trial {
    tables,
    offset,
    variances: List.filled_by(estimates.size, i => estimates[i].covariances[i]),
  }
}

inline fn Trial.distance(self, reading: Reading) -> i128 {
  var error = @offset - reading.reference.raw, code = reading.code
  for table in @tables {
    error += table[Int(code & 255)]
    code >>= 8
  }

  error.abs()
}

fn Trial.is_half_as_sure_as(self, other: Trial) -> Bool {
  @variances.size.all_below(i => @variances[i] <= 2.0 * other.variances[i])
}
