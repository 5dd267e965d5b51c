// Readings that distinguish the weights still do so when more are added, in any order.

part of calibration

// Whether any one reading of `group` can go, given the others.
spec fn is_spared_by(group: [Reading], others: [Reading], positions: Int) -> Bool {
  every i in 0..group.size {
    can_distinguish(others + group[..i] + group[i + 1..], positions)
  }
}

proof fn halves_spare_a_group(group: [Reading], half: Int, others: [Reading], positions: Int) {
  require 0 <= half <= group.size
  claim if is_spared_by(group[..half], others + group[half..], positions)
      and is_spared_by(group[half..], others + group[..half], positions) {
    is_spared_by(group, others, positions)
  }
}
