// A float between two ends is a uniform real, rounded down. So each double stands for the *gap*
// from itself up to the next one. The draw covers its range with equal *cells*, each as wide as the
// range's widest gap, picks one, and halves it by each bit until it's a gap. It's all done in
// integers, so nothing is rounded and no width overflows.

import ./model { Walked, cell_holding, gap_number, halved, is_gap }
import ./reader { Reader }
import ./source { Source }
import ./stream { followed_by, follows_in_two }
import ./types { Dry }

// A double stores this many binary digits after its leading one.
pub const fraction_bits = 52

const sign_bit: u64 = 1 << 63
const max_rank = 0x7fef_ffff_ffff_ffff

// How many doubles a finite one is above 0, or below it if that's negative. Both zeros have rank 0.
pub type Rank = Int where -max_rank <= it <= max_rank

// The width of a cell or a gap is 2^scale times the tiniest double.
pub type Scale = Int where 0 <= it <= 2045

// Cell n reaches from n widths above 0 up to n + 1.
pub type Cell = Int where -(2 << fraction_bits) <= it < 2 << fraction_bits

// The doubles from `lowest` to `highest`, including both.
pub data Doubles { lowest: Rank, highest: Rank } where lowest <= highest

// Returns the doubles from `low` up to but not including `high`.
pub inline fn Doubles.between(low: F64, high: F64) -> Doubles {
  require low.is_finite(), high.is_finite(), low < high
  claim result.lowest == model.rank_of(low) and result.highest == model.rank_of(high) - 1
  claim every number: F64 {
    if result.lowest <= model.rank_of(number) <= result.highest { low <= number < high }
  }

  Doubles { lowest: rank_of(low), highest: rank_of(high) - 1 }
}

pub inline fn Doubles.has(self, rank: Rank) -> Bool { @lowest <= rank <= @highest }

// Gaps widen away from 0, so the widest is at one of the ends.
pub inline fn Doubles.scale(self) -> Scale {
  claim result == model.widest_scale(@lowest, @highest)

  max(gap_scale(@lowest), gap_scale(@highest))
}

pub inline fn Doubles.first_cell(self) -> Cell { cell_of(@lowest, @scale()) }

pub inline fn Doubles.cell_count(self) -> Int {
  claim result == model.cell_count(@lowest, @highest)

  cell_of(@highest, @scale()) - @first_cell() + 1
}

// Returns an end whose gap is the only half of its cell that's in the range, if there is one.
pub inline fn Doubles.lone_half(self) -> Rank? {
  claim result == model.lone_half(@lowest, @highest)

  if gap_scale(@lowest) + 1 == gap_scale(@highest) and @lowest % 2 != 0 { return @lowest }
  if gap_scale(@highest) + 1 == gap_scale(@lowest) and @highest % 2 == 0 { return @highest }
  none
}

pub inline fn Doubles.without(self, end: Rank) -> Doubles {
  require @lowest < @highest, end == @lowest or end == @highest

  if end == @lowest {
    Doubles { ..self, lowest: end + 1 }
  } else {
    Doubles { ..self, highest: end - 1 }
  }
}

// Halves a cell by each of the next bits until it's one double's gap, and returns that double.
internal inline fn halve_to_gap<S: Source>(
  start: Cell,
  start_scale: Scale,
  edit reader: Reader<S>,
) -> Rank fails Dry | S.Failure {
  proved require not reader.has_failed
  claim fails == reader.has_failed
  claim if succeeds {
    if is_gap(start, start_scale) {
      gap_number(result) == start
        and model.gap_scale(result) == start_scale
        and reader.bits_used() == (old reader).bits_used()
    } else {
      reader.bits_used() > (old reader).bits_used()
    }
  }

  claim every stream: List<Bool> {
    if reader.is_reading(stream) {
      (old reader).is_reading(stream)
        and halved(stream, (old reader).bits_used(), start, start_scale)
          == if succeeds { Walked { answer: result, at: reader.bits_used() } } else { none }
    }
  }

  var cell: Cell = start, scale: Scale = start_scale
  loop {
    decreases scale
    invariant not reader.has_failed
      and reader.bits_used() == (old reader).bits_used() + start_scale - scale
    invariant scale <= start_scale
      and if scale == start_scale { cell == start } else { not is_gap(start, start_scale) }
    invariant every stream: List<Bool> {
      if reader.is_reading(stream) {
        (old reader).is_reading(stream)
          and halved(stream, (old reader).bits_used(), start, start_scale)
            == halved(stream, reader.bits_used(), cell, scale)
      }
    }

    // Whatever these bits are, the cell can't be a gap before the last of them.
    count = min(digits_missing(cell), scale)
    if count == 0 { return rank_at(cell, scale) }
    prove every stream: List<Bool> {
      halved(stream, reader.bits_used(), cell, scale)
        == halved_after(stream, reader.bits_used(), cell, scale, count)
    } by {
      bits_are_needed(stream, reader.bits_used(), cell, scale, count)
    }

    cell = part_of(cell, count, reader.read_bits(count))
    scale -= count
  }
}

// Returns how many more digits a cell's number needs to have as many as a normal double.
inline fn digits_missing(cell: Cell) -> Int {
  claim 0 <= result <= 53 and (result == 0) == is_gap(cell, 1)
  claim every count in 0..=result { can_take_digits(cell, count) }

  fraction_bits + 1 - mirrored(cell).bit_width()
}

// Cuts a cell into 2^count parts, and returns one of them.
inline fn part_of(cell: Cell, count: Int, part: u64) -> Cell {
  proved require can_take_digits(cell, count), part < 1 << count
  claim result == cell * (1 << count) + part

  cell * (1 << count) + Int(part)
}

pub inline fn double_of(rank: Rank) -> F64 {
  claim model.rank_of(result) == rank and result.bits() != sign_bit

  F64.from_bits(if rank < 0 { u64(-rank) | sign_bit } else { u64(rank) })
}

inline fn rank_of(number: F64) -> Rank {
  require number.is_finite()
  claim result == model.rank_of(number)

  bits = number.bits()
  if bits >= sign_bit { -Int(bits - sign_bit) } else { Int(bits) }
}

// A cell or a gap below 0 is the mirror image of one above it.
inline fn mirrored(number: Int) -> Int {
  if number < 0 { -1 - number } else { number }
}

// The subnormals have the same gaps as the first normal doubles.
inline fn gap_scale(rank: Rank) -> Scale { max(mirrored(rank) >> fraction_bits, 1) - 1 }

// Returns the cell that holds a double's gap, which can't be the wider of the two.
inline fn cell_of(rank: Rank, scale: Scale) -> Cell {
  require gap_scale(rank) <= scale
  claim result == cell_holding(rank, scale)

  proof halving_is_a_shift(rank, scale)
  offset = gap_scale(rank) << fraction_bits
  gap = if rank < 0 { rank + offset } else { rank - offset }
  gap >> min(scale - gap_scale(rank), 63)
}

// Returns the double whose gap is this very cell.
inline fn rank_at(cell: Cell, scale: Scale) -> Rank {
  offset = scale << fraction_bits
  if cell < 0 { cell - offset } else { cell + offset }
}

// Whether a cell's number can take `count` more digits.
spec fn can_take_digits(cell: Int, count: Int) -> Bool {
  0 <= count <= 53 and -(1 << (53 - count)) <= cell < 1 << (53 - count)
}

proof fn halving_is_a_shift(rank: Int, scale: Int) {
  require model.gap_scale(rank) <= scale
  decreases scale
  claim cell_holding(rank, scale) == gap_number(rank) >> min(scale - model.gap_scale(rank), 63)

  if scale > model.gap_scale(rank) { halving_is_a_shift(rank, scale - 1) }
}

spec fn halved_after(stream: [Bool], at: Int, cell: Int, scale: Int, count: Int) -> Walked? {
  if at + count > stream.size { return none }
  halved(stream, at + count, followed_by(cell, stream, at, count), scale - count)
}

proof fn bits_are_needed(stream: [Bool], at: Int, cell: Int, scale: Int, count: Int) {
  require 1 <= count <= scale, can_take_digits(cell, count)
  decreases count
  claim halved(stream, at, cell, scale) == halved_after(stream, at, cell, scale, count)

  if count > 1 {
    bits_are_needed(stream, at + 1, followed_by(cell, stream, at, 1), scale - 1, count - 1)
    follows_in_two(cell, stream, at, 1, count - 1)
  }
}
