// Judges which of a sweep's readings to fit, by how their codes end.
//
// An input inside a gap uses up the later weights, so its code ends in a run of equal decisions
// that's as long as the gap's position. Fitting such readings inflates the small weights, which can
// hide the very gap that caused them. Long runs are rare, so the first fit leaves them out.
// Short ones are most of a sweep, so they're left out only when their errors give them away.

import ./fixed { Fixed }
import ./readings { Reading }
import ./weights { Position, PositionCount, Weights }

// A set of codes, chosen by their last four decisions. Bit i is for the codes that end in i.
pub data Endings { bits: u16 }

pub const every_ending = Endings { bits: 0xffff }

pub fn Endings.has(self, code: u64) -> Bool { (@bits >> Int(code & 15)) & 1 == 1 }

pub spec fn Endings.select(self, readings: [Reading]) -> List<Reading> {
  readings.filter(reading => @has(reading.code))
}

// A short run of equal decisions that ends a code, and the position whose gap would cause it.
pub table Run | position: Position | endings: u16 {
  one_kept    | 1                  | 0x2222  // ..01
  one_dropped | 1                  | 0x4444  // ..10
  two_kept    | 2                  | 0x0808  // .011
  two_dropped | 2                  | 0x1010  // .100
}

// 0111 and 1000.
const runs_of_three: u16 = 0x0180

// The readings to fit first. A run that fills the whole code may be past an end of the range.
pub fn short_runs(positions: PositionCount) -> Endings {
  claim not result.has(0b0000) and not result.has(0b1111)

  Endings { bits: u16(Run.all.filter(run => run.position < positions).sum(run => run.endings)) }
}

// The readings to fit again, without a scattered run. Runs of three make up for it, unless
// the first fit shows that those are in a gap too.
pub fn Endings.without(self, scattered: Run, first_fit: Weights) -> Endings {
  claim result.has(0b0000) == @has(0b0000) and result.has(0b1111) == @has(0b1111)

  var bits = @bits & ~scattered.endings
  if first_fit.margins().get(3) is some(margin) and margin.raw >= 0 { bits |= runs_of_three }
  Endings { bits }
}

// A healthy sensor's runs differ in their mean errors by up to about 1.5 times.
const max_error_ratio = 1.6

// With fewer readings than this, a run's mean error could be high by chance. Repeats count,
// since a small sensor may have few references, and ignoring them would hide its gaps.
const min_readings = 32

// An error counts for at most this many steps, so that one wrong reference can't pass for a gap.
const max_counted_steps = 4

// The sizes of a fit's errors, added up for each ending.
pub type Scatter { step: Fixed, counts: [Int; 16] = [0; 16], sums: [F64; 16] = [0.0; 16] }

pub fn Scatter.new(step: Fixed) -> Scatter { Scatter { step } }

pub fn Scatter.add(edit self, code: u64, error: Int) {
  @counts[Int(code & 15)] += 1
  @sums[Int(code & 15)] += F64(min(error, max_counted_steps * @step.raw))
}

// Returns the runs that stand for a much wider band of inputs than the others do. Noise widens
// every run alike, but a gap widens only its own. Two gaps could excuse each other, so a run of two
// is compared only with the runs of one.
pub fn Scatter.scattered_runs(self) -> List<Run> {
  Run.all.filter(run => {
    peers = Run.all.filter(other => other != run and (run.position == 1 or other.position == 1))

    // A band that's one step wide has a mean error of a quarter of a step.
    @count(run) >= min_readings
      and @mean_error(run) > F64(@step.raw) / 4.0
      and peers.all(other => @mean_error(run) > max_error_ratio * @mean_error(other))
  })
}

fn Scatter.count(self, run: Run) -> Int { run.members().sum(ending => @counts[ending]) }

fn Scatter.mean_error(self, run: Run) -> F64 {
  run.members().sum(ending => @sums[ending]) / F64(max(@count(run), 1))
}

fn Run.members(self) -> List<Int> {
  List.filled_by(16, ending => ending).filter(ending => (@endings >> ending) & 1 == 1)
}
