// Reduces any number of readings to the totals that a least-squares fit needs.

part proofs/totals

import ./endings { Endings, every_ending }
import ./fixed { Fixed }
import ./readings { Reading, kept, moment_of, product_of }
import ./weights { PositionCount, RawAmount }

const block_size = 64

pub type Totals {
  pub readonly positions: PositionCount,
  pub readonly count: Int = 0,
  pub readonly added: ProofOnly<List<Reading>> = proof_only([]),
  // `pairs[i][j]`, for j up to i, counts the codes in finished blocks that keep both i and j.
  pairs: [[Int; 64]; 64] = [[0; 64]; 64],
  // The codes since the last finished block, followed by zeros.
  block: [u64; block_size] = [0; block_size],
  // `sums[byte][bits]` adds up the references of the codes that have those bits in that byte.
  sums: [[i128; 256]; 8] = [[0; 256]; 8],
} where count >= 0
  claim @count == @added.size
  claim every later in @count % block_size..block_size { @block[later] == 0 }
  claim counts_pairs(@pairs, @block, @added, @positions)
  claim sums_references(@sums, @added, @positions)

pub fn Totals.new(positions: PositionCount) -> Totals {
  claim result.positions == positions and result.added.is_empty()

  proof starts_at_zero([0; block_size], [[0; 256]; 8], positions)
  Totals { positions }
}

pub fn Totals.add(edit self, code: u64, reference: RawAmount) {
  claim @positions == old @positions
  claim @added == old @added + [Reading { code, reference: Fixed { raw: reference } }]

  spec reading = Reading { code, reference: Fixed { raw: reference } }
  for byte in 0..@positions.ceil_div(8) {
    @sums[byte][Int((code >> (8 * byte)) & 255)] += reference
  }

  @block[@count % block_size] = code
  proof one_more_reference(old @sums, @sums, @added, @positions, reading)
  proof one_more_code(@pairs, old @block, @block, @count % block_size, @added, @positions, reading)
  @added = proof_only(@added + [reading])
  @count += 1
  if @count % block_size == 0 {
    count_pairs(@block, @positions, edit @pairs)
    @block = [0; block_size]
    proof no_pairs_in_zeros(@block)
  }
}

// Returns these totals with the readings in `used` added. The readings have to be valid.
pub fn Totals.plus(take self, readings: [Reading], used: Endings = every_ending) -> Totals {
  claim result.positions == old @positions and result.added == old @added + used.select(readings)

  for reading in readings {
    if used.has(reading.code) { @add(reading.code, reading.reference.raw) }
  }

  self
}

// The totals of just the readings at these indexes, which have to be valid.
pub fn Totals.at_indexes(positions: PositionCount, readings: [Reading], indexes: [Size]) -> Totals {
  var sums = Totals.new(positions)
  for index in indexes {
    sums.add(readings[index].code, readings[index].reference.raw)
  }

  sums
}

// For each two unknowns, counts the codes that keep both. Row i has the columns up to i.
pub fn Totals.products(self) -> List<List<Int>> {
  claim result.size == @positions + 1 and every i, row in result { row.size == i + 1 }
  claim every i, row in result {
    every j, product in row { product == product_of(@added, @positions, i, j) }
  }

  proof offset_is_always_kept(@added, @positions)
  var pairs = @pairs
  count_pairs(@block, @positions, edit pairs)
  var rows = List.filled_by(@positions, i => copy pairs[i][..i + 1])
  rows.push(List.filled_by(@positions, i => pairs[i][i]) + [@count])
  rows
}

// For each unknown, adds up the references of the codes that keep it.
pub fn Totals.moments(self) -> List<i128> {
  claim result.size == @positions + 1
  claim every unknown, moment in result { moment == moment_of(@added, @positions, unknown) }

  var moments = List.filled(@positions, i128(0))
  for position, edit moment in moments {
    invariant every done in 0..position { moments[done] == moment_of(@added, @positions, done) }
    invariant every later in position..@positions { moments[later] == 0 }

    for bits, sum in @sums[position / 8] {
      invariant moment == sum_with_bit(@sums[position / 8], position % 8, bits)

      if (bits >> (position % 8)) & 1 == 1 { moment += sum }
    }
  }

  moments + [@sums[0].sum()]
}

// With each position's decisions gathered in one word, a pair takes one `&` for the whole block.
simd fn count_pairs(
  block: [u64; block_size],
  positions: PositionCount,
  edit pairs: [[Int; 64]; 64],
) {
  claim every i in 0..positions {
    every j in 0..i + 1 { pairs[i][j] == (old pairs)[i][j] + pairs_in(block, i, j) }
  }

  decisions = transposed(block)
  proof words_count_pairs(block, decisions)
  for i in 0..positions {
    for j in 0..i + 1 { pairs[i][j] += (decisions[i] & decisions[j]).count_ones() }
  }
}

// Bit j of the result's word i is bit i of word j.
inline fn transposed(square: [u64; 64]) -> [u64; 64] {
  claim is_transposed(square, result)

  var words = square
  swap_corners(edit words, 32, 0x0000_0000_ffff_ffff)
  swap_corners(edit words, 16, 0x0000_ffff_0000_ffff)
  swap_corners(edit words, 8, 0x00ff_00ff_00ff_00ff)
  swap_corners(edit words, 4, 0x0f0f_0f0f_0f0f_0f0f)
  swap_corners(edit words, 2, 0x3333_3333_3333_3333)
  swap_corners(edit words, 1, 0x5555_5555_5555_5555)
  words
}

// In each square of twice this size, swaps the two quarters that are off its diagonal.
inline fn swap_corners(edit words: [u64; 64], size: Int, mask: u64) {
  require 1 <= size <= 32

  for start in 0..64 by 2 * size {
    for i in start..start + size {
      differences = ((words[i] >> size) ^ words[i + size]) & mask
      words[i] ^= differences << size
      words[i + size] ^= differences
    }
  }
}
