// Judges whether a gap could explain a reading that's far from its code's sum.
//
// A sweep asks that in five ways, which differ in what's known of the gap and in what a yes leads
// to. So each has its own bound on the size of the reading's error.
//
//   Question          Weights of      Bound                 On a yes, the sweep
//   fits_widest_gap   the first fit   weight + tolerance    tries again without suspecting it
//   fits_gap_at       the second fit  width + tolerance     doesn't take it for a spoiler
//   could_be_good     an answer       stride + tolerance    puts it back to see if a gap shows
//   is_in_fitted_gap  an answer       stride + half a step  drops the answer
//   is_in_end_gap     an answer       width + tolerance     drops the answer
//
// A position's *width* is that of its gap, or below zero if it has a margin. Its *stride* is a step
// more, which is how far the sum rises from a code that keeps every lower weight to the next code.
// An `error` is a reference less its code's sum.

import ./endings { Endings }
import ./fixed { Fixed }
import ./weights { Weights }

// The bounds under one fit's weights.
pub type GapBounds { learned: Weights, margins: List<Fixed>, tolerance: Fixed }

pub fn GapBounds.new(take learned: Weights, tolerance: Fixed) -> GapBounds {
  GapBounds { margins: learned.margins(), learned, tolerance }
}

// For a fit that may hide the gap, so that its width isn't known. A gap is narrower than its
// weight, and its inputs end in a run that's as long as its position. They drag the fit so as to
// err on both sides, so the side doesn't matter. The run mustn't fill the code.
pub fn GapBounds.fits_widest_gap(self, code: u64, error: Fixed) -> Bool {
  run_length = max(code.trailing_zeros(), (~code).trailing_zeros())
  @excess(error) <= @learned.raw_weights[run_length]
}

// For a fit that has measured the gap at this position. An input there can be off by its width.
pub fn GapBounds.fits_gap_at(self, position: Int, error: Fixed) -> Bool {
  @excess(error) <= max(@width(position), 0)
}

// A good input isn't past the sum of the next code on its side, or the sensor would have given that
// one. A flipped bit or a wild reference nearly always is. This doesn't need the weights to show a
// gap, since setting its inputs aside may have hidden it, and so a yes only calls for another fit.
pub fn GapBounds.could_be_good(self, code: u64, error: Fixed) -> Bool {
  @position_crossed(code, error) is some(position) and @excess(error) < @stride(position)
}

// For a gap that the weights show. Its inputs end in one of two runs, which are each other's
// opposites. If the fit has `used` both, it hasn't found which, so any reading between the sums on
// either side of the gap could be one. Such a fit places those sums only to about half a step.
pub fn GapBounds.is_in_fitted_gap(self, code: u64, error: Fixed, used: Endings) -> Bool {
  position = @position_crossed(code, error) else return false
  position > 0
    and used.has(code)
    and used.has(~code)
    and @width(position) > 0
    and error.raw.abs() < @stride(position) + @learned.step().raw / 2
}

// For a gap of over a step that's met only at an end of the range, where every other decision
// agrees. That's too seldom to scatter a run, so the sweep fits those readings, but they aren't
// wrong.
pub fn GapBounds.is_in_end_gap(self, code: u64, error: Fixed) -> Bool {
  @learned.gaps().any(gap => {
    bit = u64(1) << gap.position
    (code == bit or code == @learned.largest_code() ^ bit)
      and gap.width > @learned.step()
      and @fits_gap_at(gap.position, error)
  })
}

// How much of an error the tolerance doesn't cover.
fn GapBounds.excess(self, error: Fixed) -> Int { error.raw.abs() - @tolerance.raw }

fn GapBounds.width(self, position: Int) -> Int { -@margins[position].raw }

fn GapBounds.stride(self, position: Int) -> Int { @width(position) + @learned.step().raw }

// The highest position that differs between a code and the next one on the side of its error, if
// there is one.
fn GapBounds.position_crossed(self, code: u64, error: Fixed) -> Int? {
  position = if error.raw > 0 { (~code).trailing_zeros() } else { code.trailing_zeros() }
  if position < @learned.positions() { position } else { none }
}
