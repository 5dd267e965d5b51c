// Readings that distinguish the weights still do so when more are added, in any order.

part of calibration

// Whether any one reading of `group` can go, given the others.
spec fn is_spared_by(group: [Reading], others: [Reading], positions: Int) -> Bool {
  every i in 0..group.size {
    can_distinguish(others + group[..i] + group[i + 1..], positions)
  }
}

proof fn more_distinguish_too(few: [Reading], more: [Reading], positions: Int) {
  require every reading in few { more.has(reading) }
  claim if can_distinguish(few, positions) { can_distinguish(more, positions) }
}

proof fn others_spare_a_group(group: [Reading], others: [Reading], positions: Int) {
  require can_distinguish(others, positions)
  claim is_spared_by(group, others, positions)

  prove every i in 0..group.size {
    can_distinguish(others + group[..i] + group[i + 1..], positions)
  } by {
    more_distinguish_too(others, others + group[..i] + group[i + 1..], positions)
  }
}

proof fn halves_spare_a_group(group: [Reading], half: Int, others: [Reading], positions: Int) {
  require 0 <= half <= group.size
  claim if is_spared_by(group[..half], others + group[half..], positions)
      and is_spared_by(group[half..], others + group[..half], positions) {
    is_spared_by(group, others, positions)
  }

  front = group[..half]
  back = group[half..]
  if is_spared_by(front, others + back, positions)
      and is_spared_by(back, others + front, positions) {
    prove every i in 0..group.size {
      can_distinguish(others + group[..i] + group[i + 1..], positions)
    } by {
      if i < half {
        prove group[..i] == front[..i] and group[i + 1..] == front[i + 1..] + back
        more_distinguish_too(
          others + back + front[..i] + front[i + 1..],
          others + group[..i] + group[i + 1..],
          positions,
        )
      } else {
        prove others + front + back[..i - half] + back[i - half + 1..]
          == others + group[..i] + group[i + 1..]
      }
    }
  }
}
