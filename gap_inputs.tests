import ./endings { every_ending, short_runs }
import ./samples { units, weights_of }

// With a step of 1 and a tolerance of 2. Position 2 has a width of 3 and a stride of 4, position 3
// has a margin of 3, and position 1 has neither a gap nor a margin.
fn bounds() -> GapBounds { GapBounds.new(weights_of([1.0, 2.0, 7.0, 8.0]), units(2.0)) }

test "any gap may put a reading off by its weight and the tolerance, on either side" {
  sign = each(1.0, -1.0)
  (code, bound) = each((u64(0b0011), 9.0), (0b0100, 9.0), (0b0101, 4.0))
  expect bounds().fits_widest_gap(code, units(sign * bound))
  expect not bounds().fits_widest_gap(code, units(sign * (bound + 0.001)))
}

test "a measured gap may put a reading off by its width and the tolerance" {
  sign = each(1.0, -1.0)
  (position, bound) = each((2, 5.0), (3, 2.0))
  expect bounds().fits_gap_at(position, units(sign * bound))
  expect not bounds().fits_gap_at(position, units(sign * (bound + 0.001)))
}

test "a reading could be good until it's the tolerance past the next code's sum" {
  (code, bound) = each((u64(0b0011), 6.0), (0b0100, -6.0), (0b0011, -3.0), (0b0001, 3.0))
  expect bounds().could_be_good(code, units(0.999 * bound))
  expect not bounds().could_be_good(code, units(bound))
}

test "a reading past an end of the range has no next code, so it isn't put back" {
  expect not bounds().could_be_good(0b1111, units(0.1))
  expect not bounds().could_be_good(0b0000, units(-0.1))
}

test "a fitted gap reaches half a step past the sum across it, if both of its runs are used" {
  (code, bound) = each((u64(0b0011), 4.5), (0b0100, -4.5))
  expect bounds().is_in_fitted_gap(code, units(0.999 * bound), every_ending)
  expect not bounds().is_in_fitted_gap(code, units(bound), every_ending)

  one_run = short_runs(4).without(each(:two_kept, :two_dropped), weights_of([1.0]))
  expect not bounds().is_in_fitted_gap(code, units(0.5 * bound), one_run)
  expect not bounds().is_in_fitted_gap(0b0001, units(0.5), every_ending)
}

test "a gap of over a step explains a reading at either end of the range" {
  code = each(u64(0b0100), 0b1011)
  expect bounds().is_in_end_gap(code, units(5.0))
  expect not bounds().is_in_end_gap(code, units(5.001))
  expect not bounds().is_in_end_gap(code ^ 0b1000, units(5.0))

  narrow = GapBounds.new(weights_of([1.0, 2.0, 5.0, 8.0]), units(2.0))
  expect not narrow.is_in_end_gap(code, units(2.5))
}
