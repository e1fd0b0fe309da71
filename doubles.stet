// A float between two ends is a uniform real, rounded down. So each double stands for the *gap*
// from itself up to the next one. The draw covers its range with equal *cells*, each as wide as the
// range's widest gap, picks one, and halves it by each bit until it's a gap. It's all done in
// integers, so nothing is rounded and no width overflows.

import ./reader { Reader }
import ./source { Dry, Source }

// A double stores this many binary digits after its leading one.
pub const fraction_bits = 52

const sign_bit: u64 = 1 << 63
const max_rank = 0x7fef_ffff_ffff_ffff

// How many doubles a finite one is above 0, or below it if that's negative. Both zeros have rank 0.
pub type Rank = Int where -max_rank <= it <= max_rank

// The width of a cell or a gap is 2^scale times the tiniest double.
pub type Scale = Int where 0 <= it <= 2045

// Cell n reaches from n widths above 0 up to n + 1.
pub type Cell = Int where -(2 << fraction_bits) <= it < 2 << fraction_bits

// The doubles from `lowest` to `highest`, including both.
pub data Doubles { lowest: Rank, highest: Rank } where lowest <= highest

// Returns the doubles from `low` up to but not including `high`.
pub inline fn Doubles.between(low: F64, high: F64) -> Doubles {
  require low.is_finite(), high.is_finite(), low < high

  Doubles { lowest: rank_of(low), highest: rank_of(high) - 1 }
}

pub inline fn Doubles.has(self, rank: Rank) -> Bool { @lowest <= rank <= @highest }

// Gaps widen away from 0, so the widest is at one of the ends.
pub inline fn Doubles.scale(self) -> Scale { max(gap_scale(@lowest), gap_scale(@highest)) }

pub inline fn Doubles.first_cell(self) -> Cell { cell_of(@lowest, @scale()) }

pub inline fn Doubles.cell_count(self) -> Int { cell_of(@highest, @scale()) - @first_cell() + 1 }

// Returns an end whose gap is the only half of its cell that's in the range, if there is one.
pub inline fn Doubles.lone_half(self) -> Rank? {
  if gap_scale(@lowest) + 1 == gap_scale(@highest) and @lowest % 2 != 0 { return @lowest }
  if gap_scale(@highest) + 1 == gap_scale(@lowest) and @highest % 2 == 0 { return @highest }
  none
}

pub inline fn Doubles.without(self, end: Rank) -> Doubles {
  require @lowest < @highest, end == @lowest or end == @highest

  if end == @lowest {
    Doubles { ..self, lowest: end + 1 }
  } else {
    Doubles { ..self, highest: end - 1 }
  }
}

// Halves a cell by each of the next bits until it's one double's gap, and returns that double.
internal inline fn narrow<S: Source>(
  start: Cell,
  start_scale: Scale,
  edit reader: Reader<S>,
) -> Rank fails Dry | S.Failure {
  proved require not reader.has_failed

  var cell: Cell = start, scale: Scale = start_scale
  loop {
    // Whatever these bits are, the cell can't be a gap before the last of them.
    count = min(fraction_bits + 1 - mirrored(cell).bit_width(), scale)
    if count == 0 { return rank_at(cell, scale) }
    cell = cell * (1 << count) + Int(reader.read_bits(count))
    scale -= count
  }
}

pub inline fn double_of(rank: Rank) -> F64 {
  F64.from_bits(if rank < 0 { u64(-rank) | sign_bit } else { u64(rank) })
}

inline fn rank_of(number: F64) -> Rank {
  require number.is_finite()

  bits = number.bits()
  if bits >= sign_bit { -Int(bits - sign_bit) } else { Int(bits) }
}

// A cell or a gap below 0 is the mirror image of one above it.
inline fn mirrored(number: Int) -> Int {
  if number < 0 { -1 - number } else { number }
}

// The subnormals have the same gaps as the first normal doubles.
inline fn gap_scale(rank: Rank) -> Scale { max(mirrored(rank) >> fraction_bits, 1) - 1 }

// Returns the cell that holds a double's gap, which can't be the wider of the two.
inline fn cell_of(rank: Rank, scale: Scale) -> Cell {
  require gap_scale(rank) <= scale

  offset = gap_scale(rank) << fraction_bits
  gap = if rank < 0 { rank + offset } else { rank - offset }
  gap >> min(scale - gap_scale(rank), 63)
}

// Returns the double whose gap is this very cell.
inline fn rank_at(cell: Cell, scale: Scale) -> Rank {
  offset = scale << fraction_bits
  if cell < 0 { cell - offset } else { cell + offset }
}
