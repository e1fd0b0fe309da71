// Decides an event with one boundary and no table. It gives the same draws as a table of two
// weights would, the first of them for the event.

import big { Nat }
import ./boundary { Boundary }
import ./intervals { odds_place_cell }
import ./model { Drawn, event }
import ./pool { Pool }
import ./reader { Reader }
import ./source { Dry, Source }
import ./weights { Weights, walk_on }

// Returns whether the event happens. Its probability is `boundary`, which is strictly between 0
// and 1. `fraction` gives that as an exact numerator and denominator, and is seldom called.
internal inline fn decide<S: Source>(
  boundary: Boundary,
  edit pool: Pool,
  edit reader: Reader<S>,
  fraction: fn() -> (Nat, Nat),
) -> Bool fails Dry | S.Failure {
  spec part = fraction().0.value()
  spec whole = fraction().1.value()

  proved require not reader.has_failed, 0 < part < whole, boundary.stands_for(part, whole)
  claim fails == reader.has_failed
  claim every stream: List<Bool> {
    if reader.is_reading(stream) {
      (old reader).is_reading(stream)
        and event(stream, (old pool).state(old reader), part, whole)
          == if succeeds {
            Drawn { answer: Int(not result), after: pool.state(reader) }
          } else {
            none
          }
    }
  }

  depth = pool.digits_to_draw(1)
  cell = pool.draw_digits(depth, edit reader)
  below = boundary.cells_below(depth)
  above = boundary.first_cell_above(depth)
  proof odds_place_cell(part, whole, boundary, cell, depth)
  prove (cell -% below < above - below) == (below <= cell < above)

  // This is true if below <= cell < above. It's one test, so that it doesn't branch on the answer.
  if cell -% below < above - below {
    (numerator, denominator) = fraction()
    return walk_on(two_weights(numerator, denominator), cell, depth, edit reader) == 0
  }

  happens = cell < below
  first = if happens { 0 } else { above }
  end = if happens { below } else { u64(1) << depth }
  pool.put_back(cell - first, end - first)
  happens
}

fn two_weights(numerator: Nat, denominator: Nat) -> Weights {
  proved require 0 < numerator.value() < denominator.value()
  claim result.values() == [numerator.value(), denominator.value() - numerator.value()]

  against = denominator.checked_sub(numerator) else never
  Weights.from_big([numerator, against]) catch _ { never }
}
