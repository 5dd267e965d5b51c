// Why the totals, which are kept by bytes and by blocks, equal plain sums over the readings.

part of totals

spec fn both(code: u64, i: Int, j: Int) -> Int {
  if has_bit(code, i) and has_bit(code, j) { 1 } else { 0 }
}

spec fn pairs_in(codes: [u64], i: Int, j: Int) -> Int { codes.sum(code => both(code, i, j)) }

spec fn counts_pairs(
  pairs: [[Int; 64]; 64],
  block: [u64],
  added: [Reading],
  positions: PositionCount,
) -> Bool {
  every i in 0..positions {
    every j in 0..i + 1 {
      pairs[i][j] + pairs_in(block, i, j) == product_of(added, positions, i, j)
    }
  }
}

// Adds up those of a table's first `count` entries whose index has this bit.
spec fn sum_with_bit(table: [i128; 256], bit: Int, count: Int) -> Int {
  if count <= 0 or count > 256 or bit < 0 { return 0 }
  sum_with_bit(table, bit, count - 1)
    + if ((count - 1) >> bit) & 1 == 1 { table[count - 1] } else { 0 }
}

spec fn sums_references(
  sums: [[i128; 256]; 8],
  added: [Reading],
  positions: PositionCount,
) -> Bool {
  sums[0].sum() == moment_of(added, positions, positions) and every position in 0..positions {
    sum_with_bit(sums[position / 8], position % 8, 256) == moment_of(added, positions, position)
  }
}

// Whether the first `count` tables have had a reading added, and the others haven't changed.
spec fn has_added(
  before: [[i128; 256]; 8],
  after: [[i128; 256]; 8],
  reading: Reading,
  count: Int,
) -> Bool {
  every byte in 0..8 {
    every bits in 0..256 {
      after[byte][bits]
        == before[byte][bits]
          + if byte < count and bits == Int((reading.code >> (8 * byte)) & 255) {
            reading.reference.raw
          } else {
            0
          }
    }
  }
}

proof fn no_pairs_in_zeros(codes: [u64]) {
  require every code in codes { code == 0 }
  claim every i in 0..64 {
    every j in 0..64 { pairs_in(codes, i, j) == 0 }
  }
}

proof fn starts_at_zero(block: [u64], sums: [[i128; 256]; 8], positions: PositionCount) {
  require every code in block { code == 0 }
  require every byte in 0..8 {
    every bits in 0..256 { sums[byte][bits] == 0 }
  }

  claim every i in 0..64 {
    every j in 0..64 { pairs_in(block, i, j) == 0 }
  }

  claim sums_references(sums, [], positions)
}

proof fn one_entry_grows(
  before: [i128; 256],
  after: [i128; 256],
  at: Int,
  amount: Int,
  bit: Int,
  count: Int,
) {
  require 0 <= at < 256, 0 <= bit, 0 <= count <= 256
  require every bits in 0..256 {
    after[bits] == before[bits] + if bits == at { amount } else { 0 }
  }

  claim sum_with_bit(after, bit, count)
    == sum_with_bit(before, bit, count)
      + if at < count and (at >> bit) & 1 == 1 { amount } else { 0 }
  claim after[..count].sum() == before[..count].sum() + if at < count { amount } else { 0 }

  if count > 0 { one_entry_grows(before, after, at, amount, bit, count - 1) }
}

proof fn bit_is_in_its_byte(code: u64, position: Int) {
  require 0 <= position < 64
  claim ((Int((code >> (8 * (position / 8))) & 255) >> (position % 8)) & 1 == 1)
    == has_bit(code, position) by bits
}

proof fn one_more_reference(
  before: [[i128; 256]; 8],
  after: [[i128; 256]; 8],
  added: [Reading],
  positions: PositionCount,
  reading: Reading,
) {
  require sums_references(before, added, positions),
    has_added(before, after, reading, positions.ceil_div(8))
  claim sums_references(after, added + [reading], positions)

  one_entry_grows(before[0], after[0], Int(reading.code & 255), reading.reference.raw, 0, 256)
  prove every position in 0..positions {
    sum_with_bit(after[position / 8], position % 8, 256)
      == moment_of(added + [reading], positions, position)
  } by {
    byte = position / 8
    one_entry_grows(
      before[byte],
      after[byte],
      Int((reading.code >> (8 * byte)) & 255),
      reading.reference.raw,
      position % 8,
      256,
    )
    bit_is_in_its_byte(reading.code, position)
  }
}

proof fn one_more_code(
  pairs: [[Int; 64]; 64],
  before: [u64],
  after: [u64],
  at: Int,
  added: [Reading],
  positions: PositionCount,
  reading: Reading,
) {
  require 0 <= at < before.size, before[at] == 0, after == before.with_item_at(at, reading.code)
  require counts_pairs(pairs, before, added, positions)
  claim counts_pairs(pairs, after, added + [reading], positions)
}

proof fn offset_is_always_kept(added: [Reading], positions: Int) {
  claim product_of(added, positions, positions, positions) == added.size
  claim every i in 0..positions {
    product_of(added, positions, positions, i) == product_of(added, positions, i, i)
  }
}

spec fn is_transposed(square: [u64; 64], words: [u64; 64]) -> Bool {
  every i in 0..64 {
    every j in 0..64 { has_bit(words[i], j) == has_bit(square[j], i) }
  }
}

proof fn ones_count_pairs(block: [u64; 64], decisions: [u64; 64], i: Int, j: Int, count: Int) {
  require is_transposed(block, decisions), 0 <= i < 64, 0 <= j < 64, 0 <= count <= 64
  claim count_ones(decisions[i] & decisions[j], count) == pairs_in(block[..count], i, j)

  if count > 0 { ones_count_pairs(block, decisions, i, j, count - 1) }
}

proof fn words_count_pairs(block: [u64; 64], decisions: [u64; 64]) {
  require is_transposed(block, decisions)
  claim every i in 0..64 {
    every j in 0..64 {
      (decisions[i] & decisions[j]).count_ones() == pairs_in(block, i, j)
    }
  } by {
    ones_count_pairs(block, decisions, i, j, 64)
  }
}
