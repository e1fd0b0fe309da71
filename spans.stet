// The walk along binary digits that picks one of a tree's spans. boundary.stet explains cells.

import big { Integer, Nat }
import ./boundary { Boundary, Depth, nothing_is_rounded }
import ./intervals { boundaries_place_cell, only_one_can_hold }
import ./model { Walked, are_weights, end_cell, first_cell, holder, walk }
import ./reader { Reader }
import ./source { Source }
import ./stream { power_is_shift }
import ./sums { Span, SumTree }
import ./types { Dry }

// The span that a cell starts in. The cells from `first` up to but not `end` lie wholly within it.
pub data Placing { span: Span, first: u64, end: u64 }

internal fn place_cell(sums: SumTree, cell: u64, depth: Depth) -> Placing {
  spec values = sums.values()

  proved require are_weights(values), cell < 1 << depth
  claim result.span.is_in(values) and result.span.covers(cell * values.sum(), 1 << depth)
  claim holder(values, cell, depth)
    == if cell < result.end { some(result.span.index) } else { none }
  claim result.first == first_cell(values, result.span.index, depth)
  claim result.end == end_cell(values, result.span.index, depth)
  claim result.first <= cell and result.end <= 1 << depth

  total = sums.total()
  proof power_is_shift(depth)
  span = sums.span_at(total.mul(Nat.from_u64(cell)).shr(depth))
  proof rounds_down(cell * values.sum(), 1 << depth, span.start.value(), span.end.value())
  lower = Boundary.of_big(span.start, total)
  upper = Boundary.of_big(span.end, total)
  proof {
    nothing_is_rounded(lower, span.start.value(), total.value(), cell, depth)
    nothing_is_rounded(upper, span.end.value(), total.value(), cell, depth)
    boundaries_place_cell(values, span.index, lower, upper, cell, depth)
  }

  Placing { span, first: lower.first_cell_above(depth), end: upper.cells_below(depth) }
}

// Finishes a draw whose cell starts in `span` and ends beyond it, by reading one more digit at a
// time. It's `weights.walk_exactly`, with a search of the tree in place of a scan.
internal fn walk_spans<S: Source>(
  sums: SumTree,
  span: Span,
  cell: u64,
  depth: Depth,
  edit reader: Reader<S>,
) -> Size fails Dry | S.Failure {
  spec values = sums.values()
  spec at = (old reader).bits_used()

  proved require not reader.has_failed, are_weights(values), cell < 1 << depth
  proved require span.is_in(values), span.covers(cell * values.sum(), 1 << depth)
  claim fails == reader.has_failed
  claim if succeeds { result < values.size and values[result] > 0 }
  claim every stream: List<Bool> {
    if reader.is_reading(stream) {
      (old reader).is_reading(stream)
        and walk(stream, at, values, cell, depth)
          == if succeeds { Walked { answer: result, at: reader.bits_used() } } else { none }
    }
  }

  var cursor = Cursor.new(sums, span, cell, depth)
  loop {
    decreases reader.bits_to_go()
    invariant every stream: List<Bool> {
      if reader.is_reading(stream) {
        (old reader).is_reading(stream)
          and walk(stream, at, values, cell, depth)
            == walk(stream, reader.bits_used(), values, cursor.cell.number, cursor.depth)
      }
    }

    proof cursor.is_settled_by_its_gap(values)
    if cursor.gap.compare(cursor.total) >= 0 { return cursor.span.index }
    cursor.halve(reader.read_bits(1), sums)
  }
}

// A cell of any depth, and the span that it starts in. Lengths are scaled so that the cell is
// always `total` long. `gap` is the distance from its start to the end of the span, which stays
// short however many digits are read. So only the proofs need the cell's own number.
type Cursor { cell: ProofOnly<Cell>, depth: Size, span: Span, gap: Integer, total: Integer }

spec data Cell { number: Int }

fn Cursor.new(sums: SumTree, span: Span, cell: u64, depth: Depth) -> Cursor {
  spec values = sums.values()

  proved require are_weights(values), cell < 1 << depth
  proved require span.is_in(values), span.covers(cell * values.sum(), 1 << depth)
  claim result.is_within(values) and result.cell.number == cell and result.depth == depth

  proof power_is_shift(depth)
  total = sums.total().to_integer()
  gap = span.end.shl(depth).to_integer().sub(total.mul_int(Int(cell)))
  Cursor { cell: proof_only(Cell { number: cell }), depth, span, gap, total }
}

// Goes to the half of the cell that the next digit picks.
fn Cursor.halve(edit self, bit: u64, sums: SumTree) {
  proved require @is_within(sums.values()), bit <= 1
  claim @is_within(sums.values())
  claim @cell.number == 2 * (old @cell).number + bit and @depth == old @depth + 1

  proof halves_cell(@total.value(), @span, @cell.number, bit, @depth)
  @depth = Size.of(@depth + 1) else panic("a draw can follow only 2^56 digits")
  @cell = proof_only(Cell { number: 2 * @cell.number + bit })
  @gap = @gap.shl(1)
  if bit == 1 { @gap = @gap.sub(@total) }
  if @gap.sign() <= 0 { move_on(sums, edit @span, edit @gap, @depth) }
}

// Moves a cursor on to the span that its cell starts in, once that cell has passed the end of one.
fn move_on(sums: SumTree, edit span: Span, edit gap: Integer, depth: Size) {
  spec cell_start = (old span).end.value() * (1 << depth) - (old gap).value()

  proved require gap.value() <= 0, cell_start < sums.values().sum() * (1 << depth)
  claim span.is_in(sums.values()) and span.covers(cell_start, 1 << depth)
  claim gap.value() == span.end.value() * (1 << depth) - cell_start

  proof power_is_shift(depth)
  proof divides_past(span.end.value(), gap.magnitude.value(), 1 << depth)
  next = sums.span_at(span.end.add(gap.magnitude.shr(depth)))
  proof rounds_down(cell_start, 1 << depth, next.start.value(), next.end.value())
  passed = next.end.checked_sub(span.end) else never
  gap = gap.add(passed.shl(depth).to_integer())
  span = next
}

// The claims above are written in terms of these definitions.

spec fn Cursor.is_within(self, weights: [Int]) -> Bool {
  opaque

  cell_start = @cell.number * weights.sum()
  are_weights(weights)
    and @total.value() == weights.sum()
    and 0 <= @cell.number < 1 << @depth
    and @span.is_in(weights)
    and @span.covers(cell_start, 1 << @depth)
    and @gap.value() == @span.end.value() * (1 << @depth) - cell_start
}

proof fn Cursor.is_settled_by_its_gap(self, weights: [Int]) {
  require @is_within(weights)
  claim holder(weights, @cell.number, @depth)
    == if @gap.value() >= @total.value() { some(@span.index) } else { none }
  claim @span.index < weights.size and weights[@span.index] > 0

  only_one_can_hold(weights, @span.index, @cell.number, @depth)
}

proof fn halves_cell(total: Int, span: Span, cell: Int, bit: Int, depth: Int) {
  spec half_start = (2 * cell + bit) * total

  require total > 0, depth >= 0, 0 <= bit <= 1, 0 <= cell < 1 << depth
  require span.covers(cell * total, 1 << depth)

  claim span.start.value() * (1 << (depth + 1)) <= half_start < total * (1 << (depth + 1))
  claim span.end.value() * (1 << (depth + 1)) - half_start
    == 2 * (span.end.value() * (1 << depth) - cell * total) - if bit == 1 { total } else { 0 }
}

// Spans end at whole numbers, so a point is in the same one after it's rounded down.
proof fn rounds_down(number: Int, divisor: Int, low: Int, high: Int) {
  require number >= 0, divisor > 0
  claim (low <= number / divisor) == (low * divisor <= number)
  claim (number / divisor < high) == (number < high * divisor)
}

proof fn divides_past(whole: Int, rest: Int, divisor: Int) {
  require whole >= 0, rest >= 0, divisor > 0
  claim (whole * divisor + rest) / divisor == whole + rest / divisor
}
