// Judges whether every weight has a second witness.

part of calibration

// Whether the readings still distinguish the weights with any one of them taken away.
spec fn is_redundant(readings: [Reading], positions: Int) -> Bool {
  every i in 0..readings.size {
    can_distinguish(readings[..i] + readings[i + 1..], positions)
  }
}

// The readings have to be valid.
fn can_spare_any(positions: PositionCount, readings: [Reading]) -> Bool {
  claim if result { is_redundant(readings, positions) }

  can_spare_any_of(readings, Totals.new(positions))
}

// The same for each reading in `group`, given the totals of all the readings outside it. If those
// can do without the whole group, that settles it, so a thorough set takes only a few halvings.
fn can_spare_any_of(group: [Reading], others: Totals) -> Bool {
  decreases group.size
  claim if result { is_spared_by(group, others.added, others.positions) }

  if distinguishes(others) { return true }
  if group.size <= 1 { return false }
  front = group[..group.size / 2]
  back = group[group.size / 2..]
  proof every_ending_selects_all(front)
  proof every_ending_selects_all(back)

  // Each reading is in one half, and is spared by the rest of that half and all of the other.
  proof halves_spare_a_group(group, group.size / 2, others.added, others.positions)
  can_spare_any_of(front, others.plus(back)) and can_spare_any_of(back, others.plus(front))
}

fn distinguishes(sums: Totals) -> Bool {
  claim if result { can_distinguish(sums.added, sums.positions) }

  products = sums.products()
  moments = sums.moments()
  spec system = Equations { readings: sums.added, positions: sums.positions, products, moments }
  proof products_are_symmetric(system.readings, sums.positions)
  _estimates = least_squares.solve(products, moments) catch _ { return false }
  proof one_solution_distinguishes(system, _estimates)
  true
}
