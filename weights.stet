// The weights of a sensor's positions.
//
// A code has one bit for each position, and position i is bit i. A sensor tries the highest
// position first and position 0 last, and sets the bit of each weight that it keeps.

import ./fixed { Fixed, one }

// A code is a u64.
pub const max_positions = 64

// The largest size of a weight, an offset or a reference, in raw form. It's 2^32 units, which
// leaves room in 64 bits for the sum of an offset and every weight.
pub const max_amount = one << 32

pub type PositionCount = Int where 1 <= it <= max_positions
pub type Position = Int where 0 <= it < max_positions
pub type RawWeight = Int where 0 < it <= max_amount
pub type RawAmount = Int where -max_amount <= it <= max_amount

pub type InvalidWeights =
  | position_count(Size)
  | not_positive(Position)
  | too_large(Position)
  | offset_too_large

pub InvalidWeights is Shown {
  fn text(self) -> Text {
    match self {
      :position_count(count) => "a code has 1 to {max_positions} positions, not {count}"
      :not_positive(position) => "the weight of position {position} isn't above zero"
      :too_large(position) => "the weight of position {position} is above 2^32 units"
      :offset_too_large => "the offset is more than 2^32 units from zero"
    }
  }
}

// A weight for each position, and an offset, which is what the code 0 stands for.
pub type Weights {
  internal readonly raw_weights: List<RawWeight>,
  internal readonly raw_offset: RawAmount,
} where 1 <= raw_weights.size <= max_positions

pub Weights is Equal

// `weights[i]` is the weight of position i, so the list usually rises.
pub fn Weights.new(weights: [Fixed], offset: Fixed = Fixed { raw: 0 }) -> Weights
    fails InvalidWeights {
  claim if succeeds { result.list() == weights and result.offset() == offset }

  if not (1 <= weights.size <= max_positions) { fail :position_count(weights.size) }

  var raw_weights = List<RawWeight>()
  for position, weight in weights {
    if weight.raw <= 0 { fail :not_positive(position) }
    if weight.raw > max_amount { fail :too_large(position) }
    raw_weights.push(weight.raw)
  }

  Weights { raw_weights, raw_offset: RawAmount.of(offset.raw) else fail :offset_too_large }
}

// Returns the labels 1, base, base², and so on. Each is the one before times `base`, rounded down.
pub fn Weights.geometric(positions: PositionCount, base: Fixed) -> Weights fails InvalidWeights {
  var labels: List<Fixed> = [Fixed { raw: one }], label = one
  for position in 1..positions {
    next = i128(label) * base.raw / one
    if next <= 0 { fail :not_positive(position) }
    if next > max_amount { fail :too_large(position) }
    label = Int(next)
    labels.push(Fixed { raw: label })
  }

  Weights.new(labels)
}

pub fn Weights.positions(self) -> PositionCount { @raw_weights.size }

// The code that keeps every weight.
pub fn Weights.largest_code(self) -> u64 { all_kept(@positions()) }

pub fn all_kept(positions: PositionCount) -> u64 {
  claim result == (1 << positions) - 1

  u64.max_value() >> (64 - positions)
}

// Returns each position's weight. `Weights.new` takes this and `offset()` back without loss.
pub fn Weights.list(self) -> List<Fixed> {
  claim result.map(weight => weight.raw) == @raw_weights

  @raw_weights.map(raw => Fixed { raw })
}

pub fn Weights.offset(self) -> Fixed { Fixed { raw: @raw_offset } }

// The smallest weight, which is the finest difference that a measurement can show.
pub fn Weights.step(self) -> Fixed {
  claim @raw_weights.has(result.raw) and every weight in @raw_weights { result.raw <= weight }

  Fixed { raw: @raw_weights.min() else never }
}

// Returns each position's margin for mistakes: how far the later weights and one step reach past
// its own. It's the width of the band of values that can be written with or without this weight.
// A sensor that decides in the middle of the band can be wrong by half of it in either direction.
pub fn Weights.margins(self) -> List<Fixed> {
  claim result.size == @positions()
  claim every position, margin in result { margin.raw == @reach(position) - @raw_weights[position] }

  var margins = List<Fixed>(), reach = @step().raw
  for weight in @raw_weights {
    margins.push(Fixed { raw: reach - weight })
    reach += weight
  }

  margins
}

// A weight that's too large for the later ones to cover, and the amount by which they fall short.
pub data Gap { position: Position, width: Fixed }

// Returns the positions whose margin is below zero, once each and lowest first.
pub fn Weights.gaps(self) -> List<Gap> {
  claim every position, weight in @raw_weights {
    (weight > @reach(position)) == result.any(gap => gap.position == position)
  }

  claim every gap in result {
    gap.position < @positions()
      and gap.width.raw == @raw_weights[gap.position] - @reach(gap.position)
  }

  claim every i in 1..result.size { result[i - 1].position < result[i].position }

  var gaps = List<Gap>()
  for position, margin in @margins() {
    invariant every gap in gaps { gap.position < position }

    if margin.raw < 0 {
      gaps.push(Gap { position, width: Fixed { raw: -margin.raw } })
    }
  }

  gaps
}

// The lowest `count` positions can measure anything from zero up to this, to within one step.
internal spec fn Weights.reach(self, count: Int) -> Int {
  @raw_weights[..count.clamp(0, @raw_weights.size)].sum() + @step().raw
}

// The exact value of a code, in raw form: the offset, and each weight whose bit is set.
internal spec fn Weights.value_of(self, code: u64) -> Int {
  @raw_offset + @kept_below(code, @positions())
}

// The sum of the weights that a code keeps in its lowest `count` positions.
internal spec fn Weights.kept_below(self, code: u64, count: Int) -> Int {
  if count <= 0 { return 0 }
  position = count - 1
  is_kept = position < @positions() and (code >> position) & 1 == 1
  @kept_below(code, position) + if is_kept { @raw_weights[position] } else { 0 }
}
