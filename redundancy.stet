// Judges whether every weight has a second witness.

part of calibration

// Whether the readings still distinguish the weights with any one of them taken away. They have to
// be valid.
fn can_spare_any(positions: PositionCount, readings: [Reading]) -> Bool {
  can_spare_any_of(readings, Totals.new(positions))
}

// The same for each reading in `group`, given the totals of all the readings outside it. If those
// can do without the whole group, that settles it, so a thorough set takes only a few halvings.
fn can_spare_any_of(group: [Reading], others: Totals) -> Bool {
  decreases group.size

  if distinguishes(others) { return true }
  if group.size <= 1 { return false }
  front = group[..group.size / 2]
  back = group[group.size / 2..]
  can_spare_any_of(front, totals_with(others, back))
    and can_spare_any_of(back, totals_with(others, front))
}

fn totals_with(take sums: Totals, readings: [Reading]) -> Totals {
  for reading in readings { sums.add(reading.code, reading.reference.raw) }
  sums
}

fn distinguishes(sums: Totals) -> Bool {
  _ = least_squares.solve(sums.products(), sums.moments()) catch _ { return false }
  true
}
