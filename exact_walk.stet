// Follows a draw's digits to any depth, by long division of the exact weights. Tables and urns both
// finish their draws here, if nothing quicker has settled them. boundary.stet explains intervals
// and cells.

import big { Integer, Nat }
import ./boundary { Depth }
import ./intervals { interval_has_its_length, only_one_can_hold }
import ./model { Walked, are_weights, holder, start_of, walk }
import ./nats { sum_of, values_of }
import ./reader { Reader }
import ./source { Source }
import ./stream { power_is_shift }
import ./sums { Span, SumTree, rounds_down }
import ./types { Dry }

// One outcome, along with all of the weights. A table has those in a list, and an urn in a tree.
pub type Outcome = in_list([Nat], Size) | in_tree(read SumTree, Span)

// Halves a cell by each of the next bits until it lies within one outcome's interval, and returns
// that outcome's index. `from` is any outcome that starts no later than the cell does.
internal fn walk_exactly<S: Source>(
  take from: Outcome,
  cell: u64,
  depth: Depth,
  edit reader: Reader<S>,
) -> Size fails Dry | S.Failure {
  spec weights = (old from).weights()
  spec at = (old reader).bits_used()

  proved require not reader.has_failed, cell < 1 << depth
  proved require from.starts_by(cell * from.weights().sum(), depth)
  claim fails == reader.has_failed
  claim if succeeds { result < weights.size and weights[result] > 0 }
  claim every stream: List<Bool> {
    if reader.is_reading(stream) {
      (old reader).is_reading(stream)
        and walk(stream, at, weights, cell, depth)
          == if succeeds { Walked { answer: result, at: reader.bits_used() } } else { none }
    }
  }

  var cursor = Cursor.new(from, cell, depth)
  loop {
    decreases reader.bits_to_go()

    // The cell always starts in the cursor's outcome, so no other outcome can hold it.
    invariant cursor.is_within(weights)
    invariant every stream: List<Bool> {
      if reader.is_reading(stream) {
        (old reader).is_reading(stream)
          and walk(stream, at, weights, cell, depth)
            == walk(stream, reader.bits_used(), weights, cursor.cell.number, cursor.depth)
      }
    }

    proof cursor.is_settled_by_its_distance(weights)
    if cursor.distance.compare(cursor.total) >= 0 { return cursor.outcome.index() }
    cursor.halve(reader.read_bits(1))
  }
}

// A cell of any depth, and the outcome that it starts in. Lengths are scaled so that the cell is
// always `total` long. `distance` is from its start to the outcome's end, and stays short however
// many digits are read. So only the proofs need the cell's own number.
type Cursor {
  cell: ProofOnly<DeepCell>,
  depth: Size,
  outcome: Outcome,
  distance: Integer,
  total: Integer,
}

// Its number has a digit for each one that has been read, so it may not fit in any word.
spec data DeepCell { number: Int }

fn Cursor.new(take outcome: Outcome, cell: u64, depth: Depth) -> Cursor {
  spec weights = (old outcome).weights()

  proved require cell < 1 << depth, outcome.starts_by(cell * outcome.weights().sum(), depth)
  claim result.is_within(weights) and result.cell.number == cell and result.depth == depth

  total = outcome.total().to_integer()
  var distance = outcome.end(depth).to_integer().sub(total.mul_int(Int(cell)))
  if distance.sign() <= 0 { outcome.move_on(edit distance, depth) }
  Cursor { cell: proof_only(DeepCell { number: cell }), depth, outcome, distance, total }
}

// Goes to the half of the cell that the next digit picks.
fn Cursor.halve(edit self, bit: u64) {
  proved require @is_within(@outcome.weights()), bit <= 1
  claim @is_within((old @outcome).weights())
  claim @cell.number == 2 * (old @cell).number + bit and @depth == old @depth + 1

  proof halves_cell(@outcome.weights(), @outcome.number(), @cell.number, bit, @depth)
  @depth = Size.of(@depth + 1) else panic("a draw can follow only 2^56 digits")
  @cell = proof_only(DeepCell { number: 2 * @cell.number + bit })
  @distance = @distance.shl(1)
  if bit == 1 { @distance = @distance.sub(@total) }
  if @distance.sign() <= 0 { @outcome.move_on(edit @distance, @depth) }
}

// Once a cursor's cell has passed this outcome's end, goes to the outcome that the cell starts in.
fn Outcome.move_on(edit self, edit distance: Integer, depth: Size) {
  spec weights = (old self).weights()
  spec cell_start = start_of(weights, (old self).number() + 1, depth) - (old distance).value()

  proved require @is_valid(), distance.value() <= 0, cell_start < weights.sum() * (1 << depth)
  claim @weights() == weights and @starts_by(cell_start, depth)
  claim distance.value() == start_of(weights, @number() + 1, depth) - cell_start
  claim distance.value() > 0

  match edit self {
    :in_list(list, index) => scan_list(list, edit index, edit distance, depth)
    :in_tree(sums, span) => search_tree(sums, edit span, edit distance, depth)
  }
}

fn scan_list(list: [Nat], edit index: Size, edit distance: Integer, depth: Size) {
  spec weights = values_of(list)
  spec cell_start = start_of(weights, (old index) + 1, depth) - (old distance).value()

  proved require index < list.size
  proved require start_of(weights, index, depth) <= cell_start < start_of(weights, list.size, depth)
  claim index < list.size and start_of(weights, index, depth) <= cell_start
  claim distance.value() == start_of(weights, index + 1, depth) - cell_start
  claim distance.value() > 0

  proof power_is_shift(depth)
  while distance.sign() <= 0 {
    invariant index < list.size and start_of(weights, index, depth) <= cell_start
    invariant distance.value() == start_of(weights, index + 1, depth) - cell_start

    index += 1
    proof interval_has_its_length(weights, index, depth)
    distance = distance.add(list[index].shl(depth).to_integer())
  }
}

fn search_tree(sums: SumTree, edit span: Span, edit distance: Integer, depth: Size) {
  spec cell_start = (old span).end.value() * (1 << depth) - (old distance).value()

  proved require distance.value() <= 0, cell_start < sums.values().sum() * (1 << depth)
  claim span.is_in(sums.values()) and span.covers(cell_start, 1 << depth)
  claim distance.value() == span.end.value() * (1 << depth) - cell_start

  proof power_is_shift(depth)
  proof divides_past(span.end.value(), distance.magnitude.value(), 1 << depth)
  next = sums.span_at(span.end.add(distance.magnitude.shr(depth)))
  proof rounds_down(cell_start, 1 << depth, next.start.value(), next.end.value())
  passed = next.end.checked_sub(span.end) else never
  distance = distance.add(passed.shl(depth).to_integer())
  span = next
}

fn Outcome.index(self) -> Size {
  match self {
    :in_list(_, index) => index
    :in_tree(_, span) => span.index
  }
}

// Returns where its interval ends, on the scale of a cursor at that depth.
fn Outcome.end(self, depth: Depth) -> Nat {
  proved require @is_valid()
  claim result.value() == start_of(@weights(), @number() + 1, depth)

  proof power_is_shift(depth)
  match self {
    :in_list(list, index) => sum_of(list[..=index]).shl(depth)
    :in_tree(_, span) => span.end.shl(depth)
  }
}

// Returns the sum of all of the weights.
fn Outcome.total(self) -> Nat {
  claim result.value() == @weights().sum()

  match self {
    :in_list(list, _) => sum_of(list)
    :in_tree(sums, _) => sums.total()
  }
}

// The claims above are written in terms of these definitions.

spec fn Outcome.weights(self) -> [Int] {
  match self {
    :in_list(list, _) => values_of(list)
    :in_tree(sums, _) => sums.values()
  }
}

// The same as `index`, which a `proved require` mustn't call (AGENTS.md).
spec fn Outcome.number(self) -> Int {
  match self {
    :in_list(_, index) => index
    :in_tree(_, span) => span.index
  }
}

spec fn Outcome.is_valid(self) -> Bool {
  are_weights(@weights()) and match self {
    :in_list(list, index) => index < list.size
    :in_tree(sums, span) => span.is_in(sums.values())
  }
}

// Whether its interval starts no later than a point does, on the scale of a cursor at that depth.
spec fn Outcome.starts_by(self, point: Int, depth: Int) -> Bool {
  @is_valid() and start_of(@weights(), @number(), depth) <= point
}

spec fn Cursor.is_within(self, weights: [Int]) -> Bool {
  opaque

  cell_start = @cell.number * weights.sum()
  @outcome.weights() == weights
    and @total.value() == weights.sum()
    and 0 <= @cell.number < 1 << @depth
    and @outcome.starts_by(cell_start, @depth)
    and @distance.value() == start_of(weights, @outcome.number() + 1, @depth) - cell_start
    and @distance.value() > 0
}

proof fn Cursor.is_settled_by_its_distance(self, weights: [Int]) {
  spec index = @outcome.number()

  require @is_within(weights)

  claim holder(weights, @cell.number, @depth)
    == if @distance.value() >= @total.value() { some(index) } else { none }
  claim index < weights.size and weights[index] > 0

  only_one_can_hold(weights, index, @cell.number, @depth)
}

proof fn halves_cell(weights: [Int], index: Int, cell: Int, bit: Int, depth: Int) {
  spec total = weights.sum()
  spec half_start = (2 * cell + bit) * total

  require total > 0, depth >= 0, 0 <= bit <= 1, 0 <= cell < 1 << depth
  require start_of(weights, index, depth) <= cell * total

  claim start_of(weights, index, depth + 1) <= half_start < total * (1 << (depth + 1))
  claim start_of(weights, index + 1, depth + 1) - half_start
    == 2 * (start_of(weights, index + 1, depth) - cell * total) - if bit == 1 { total } else { 0 }
}

proof fn divides_past(whole: Int, rest: Int, divisor: Int) {
  require whole >= 0, rest >= 0, divisor > 0
  claim (whole * divisor + rest) / divisor == whole + rest / divisor
}
