// Decides an event with one boundary and no table. It gives the same draws as a table of two
// weights would, the first of them for the event.

import big { Nat }
import ./boundary { Boundary }
import ./intervals { odds_place_cell }
import ./model { Drawn, event }
import ./pool { Pool }
import ./reader { Reader }
import ./source { Source }
import ./types { Dry }
import ./weights { Weights, walk_on }

// An event's probability, as a numerator and a denominator. Small ones seldom have to become Nats.
pub type Odds = small(u64, u64) | large(read Nat, read Nat)

// Returns whether the event happens. Its probability is strictly between 0 and 1.
internal inline fn decide<S: Source>(odds: Odds, edit pool: Pool, edit reader: Reader<S>) -> Bool
    fails Dry | S.Failure {
  spec part = odds.values().0
  spec whole = odds.values().1

  proved require not reader.has_failed, 0 < part < whole
  claim fails == reader.has_failed
  claim every stream: List<Bool> {
    if reader.is_reading(stream) {
      (old reader).is_reading(stream)
        and event(stream, (old pool).state(old reader), part, whole)
          == if succeeds {
            Drawn { answer: Int(not result), after: pool.state(reader) }
          } else {
            none
          }
    }
  }

  boundary = match odds {
    :small(a, b) => Boundary.of(a, b)
    :large(a, b) => Boundary.of_big(a, b)
  }

  depth = pool.digits_to_draw(1)
  cell = pool.draw_digits(depth, edit reader)
  below = boundary.cells_below(depth)
  above = boundary.first_cell_above(depth)
  proof odds_place_cell(part, whole, boundary, cell, depth)
  prove (cell -% below < above - below) == (below <= cell < above)

  // This is true if below <= cell < above. It's one test, so that it doesn't branch on the answer.
  if cell -% below < above - below {
    weights = match odds {
      :small(a, b) => two_weights(Nat.from_u64(a), Nat.from_u64(b))
      :large(a, b) => two_weights(a, b)
    }

    return walk_on(weights, cell, depth, edit reader) == 0
  }

  happens = cell < below
  first = if happens { 0 } else { above }
  end = if happens { below } else { u64(1) << depth }
  pool.put_back(cell - first, end - first)
  happens
}

fn two_weights(numerator: Nat, denominator: Nat) -> Weights {
  proved require 0 < numerator.value() < denominator.value()
  claim result.values() == [numerator.value(), denominator.value() - numerator.value()]

  against = denominator.checked_sub(numerator) else never
  Weights.from_big([numerator, against]) catch _ { never }
}

spec fn Odds.values(self) -> (Int, Int) {
  match self {
    :small(a, b) => (a, b)
    :large(a, b) => (a.value(), b.value())
  }
}
