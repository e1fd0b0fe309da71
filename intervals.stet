// Lemmas about the model's intervals, for the proofs that draws follow it and that it's fair.

import ./boundary { Boundary, Depth, nothing_is_rounded }
import ./model { are_weights, end_cell, first_cell, holder, holds, start_of }

pub proof fn intervals_are_in_order(weights: [Int], earlier: Int, later: Int, depth: Int) {
  require are_weights(weights), 0 <= earlier <= later <= weights.size, depth >= 0
  claim 0 <= start_of(weights, earlier, depth) <= start_of(weights, later, depth)
}

pub proof fn interval_has_its_length(weights: [Int], outcome: Int, depth: Int) {
  require 0 <= outcome < weights.size, depth >= 0
  claim start_of(weights, outcome + 1, depth)
    == start_of(weights, outcome, depth) + weights[outcome] * (1 << depth)
}

// No outcome can hold a cell but the one that it starts in.
pub proof fn only_one_can_hold(weights: [Int], outcome: Int, cell: Int, depth: Int) {
  require are_weights(weights), 0 <= outcome < weights.size, depth >= 0
  require start_of(weights, outcome, depth)
    <= cell * weights.sum()
    < start_of(weights, outcome + 1, depth)
  claim holder(weights, cell, depth)
    == if holds(weights, outcome, cell, depth) { some(outcome) } else { none }

  // Earlier intervals end before the cell starts, and later ones start after it does.
  if holder(weights, cell, depth) is some(other) {
    if other < outcome { intervals_are_in_order(weights, other + 1, outcome, depth) }
    if other > outcome { intervals_are_in_order(weights, outcome + 1, other, depth) }
    prove other == outcome
  } else {
    prove not holds(weights, outcome, cell, depth)
  }
}

pub proof fn holder_holds(weights: [Int], outcome: Int, cell: Int, depth: Int) {
  require are_weights(weights), depth >= 0
  claim (holder(weights, cell, depth) == outcome) == holds(weights, outcome, cell, depth)

  if holds(weights, outcome, cell, depth) { only_one_can_hold(weights, outcome, cell, depth) }
}

pub proof fn held_cells_are_a_run(weights: [Int], outcome: Int, cell: Int, depth: Int) {
  require are_weights(weights), 0 <= outcome < weights.size, depth >= 0
  claim (first_cell(weights, outcome, depth) <= cell)
    == (start_of(weights, outcome, depth) <= cell * weights.sum())
  claim (cell < end_cell(weights, outcome, depth))
    == ((cell + 1) * weights.sum() <= start_of(weights, outcome + 1, depth))
}

// The kept digits of an outcome's two boundaries place a cell just as the exact weights do.
pub proof fn boundaries_place_cell(
  weights: [Int],
  outcome: Int,
  start: Boundary,
  end: Boundary,
  cell: Int,
  depth: Depth,
) {
  spec first = start.first_cell_above(depth)
  spec after_last = end.cells_below(depth)

  require are_weights(weights), 0 <= outcome < weights.size
  require start.stands_for(weights[..outcome].sum(), weights.sum())
  require end.stands_for(weights[..outcome + 1].sum(), weights.sum())
  require first <= cell < end.first_cell_above(depth)

  claim holder(weights, cell, depth) == if cell < after_last { some(outcome) } else { none }
  claim first == first_cell(weights, outcome, depth)
    and after_last == end_cell(weights, outcome, depth)
  claim after_last <= 1 << depth

  (before, through, total) = (weights[..outcome].sum(), weights[..outcome + 1].sum(), weights.sum())
  nothing_is_rounded(start, before, total, cell, depth)
  nothing_is_rounded(end, through, total, cell, depth)
  only_one_can_hold(weights, outcome, cell, depth)
  nothing_is_rounded(start, before, total, first, depth)
  nothing_is_rounded(start, before, total, first - 1, depth)
  held_cells_are_a_run(weights, outcome, first, depth)
  held_cells_are_a_run(weights, outcome, first - 1, depth)
  nothing_is_rounded(end, through, total, after_last, depth)
  nothing_is_rounded(end, through, total, after_last - 1, depth)
}

// The same for an event, whose two intervals have only one boundary that isn't 0 or 1.
pub proof fn odds_place_cell(part: Int, whole: Int, boundary: Boundary, cell: Int, depth: Depth) {
  spec weights = [part, whole - part]
  spec below = boundary.cells_below(depth)
  spec above = boundary.first_cell_above(depth)

  require 0 < part < whole, boundary.stands_for(part, whole), 0 <= cell < 1 << depth

  claim holder(weights, cell, depth)
    == if cell < below { some(0) } else if cell >= above { some(1) } else { none }
  claim first_cell(weights, 0, depth) == 0 and end_cell(weights, 0, depth) == below
  claim first_cell(weights, 1, depth) == above and end_cell(weights, 1, depth) == 1 << depth
  claim below <= above <= 1 << depth

  prove weights.sum() == whole and are_weights(weights)
  prove start_of(weights, 1, depth) == part * (1 << depth)
  nothing_is_rounded(boundary, part, whole, cell, depth)

  // The cell starts in the second interval just when it's wholly above the boundary.
  only_one_can_hold(weights, Int(cell >= above), cell, depth)
  nothing_is_rounded(boundary, part, whole, above, depth)
  nothing_is_rounded(boundary, part, whole, above - 1, depth)
  nothing_is_rounded(boundary, part, whole, below, depth)
}
