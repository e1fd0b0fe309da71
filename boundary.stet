// A draw with unequal odds cuts [0, 1) into one interval for each outcome, and reads the binary
// digits of a uniform point until it's clear which interval the point is in. After `depth` digits,
// the point is known to lie in one of 2^depth equal *cells*, whose number is those digits.

import big { Nat }

// How many of a boundary's digits are kept. A draw that needs more goes back to the exact numbers.
pub const kept_digits = 62

pub type Depth = Int where 0 <= it <= kept_digits

// A point from 0 to 1, where two intervals meet. It holds the whole part, the first `kept_digits`
// binary digits, and then a bit that's set if any later digit is. That's enough to compare the
// point exactly with the ends of any cell down to that depth, so nothing is rounded.
pub type Boundary { digits: u64 } where digits <= 1 << 63

pub inline fn Boundary.of(part: u64, whole: u64) -> Boundary {
  require part <= whole, whole > 0
  claim result.stands_for(part, whole)

  (quotient, remainder) = (part >> 2).div_wide(part <<% kept_digits, whole)
  Boundary { digits: 2 * quotient + u64(Int(remainder != 0)) }
}

internal fn Boundary.of_big(part: Nat, whole: Nat) -> Boundary {
  proved require part.value() <= whole.value(), whole.value() > 0
  claim result.stands_for(part.value(), whole.value())

  division = part.shl(kept_digits).long_div_rem(whole) else never
  quotient = division.quotient.to_u64() else never
  Boundary { digits: 2 * quotient + u64(Int(not division.remainder.is_zero())) }
}

// Returns how many cells lie wholly below the boundary.
pub inline fn Boundary.cells_below(self, depth: Depth) -> u64 { @digits >> (63 - depth) }

// Returns the first cell that lies wholly at or above the boundary.
pub inline fn Boundary.first_cell_above(self, depth: Depth) -> u64 {
  (@digits + ((u64(1) << (63 - depth)) - 1)) >> (63 - depth)
}

// Whether this is the boundary at part / whole.
pub spec fn Boundary.stands_for(self, part: Int, whole: Int) -> Bool {
  scaled = part * (1 << kept_digits)
  whole > 0 and @digits == 2 * (scaled / whole) + (if scaled % whole == 0 { 0 } else { 1 })
}

// Whether the boundary is no later than the start of a cell.
pub spec fn Boundary.is_at_most(self, cell: Int, depth: Depth) -> Bool {
  @digits <= cell * (1 << (63 - depth))
}

// Whether the boundary is later than the point that's 2^-closeness before the start of a cell.
pub spec fn Boundary.comes_near(self, cell: Int, depth: Depth, closeness: Depth) -> Bool {
  @digits + (1 << (63 - closeness)) > cell * (1 << (63 - depth))
}

// The kept digits place every cell just as the exact fraction would.
pub proof fn nothing_is_rounded(
  boundary: Boundary,
  part: Int,
  whole: Int,
  cell: Int,
  depth: Depth,
) {
  require 0 <= part, boundary.stands_for(part, whole)
  claim (cell < boundary.cells_below(depth)) == ((cell + 1) * whole <= part * (1 << depth))
  claim (cell >= boundary.first_cell_above(depth)) == (cell * whole >= part * (1 << depth))

  spec size = 1 << (kept_digits - depth)  // A cell's length, in units of the last kept digit.
  prove (cell >= boundary.first_cell_above(depth)) == (2 * (cell * size) >= boundary.digits)
  compares_exactly(boundary, part, whole, (cell + 1) * size)
  compares_exactly(boundary, part, whole, cell * size)
  cancel(part * (1 << depth), cell * whole, size)
}

proof fn compares_exactly(boundary: Boundary, part: Int, whole: Int, point: Int) {
  require 0 <= part, boundary.stands_for(part, whole)
  claim (2 * point <= boundary.digits) == (point * whole <= part * (1 << kept_digits))
  claim (2 * point >= boundary.digits) == (point * whole >= part * (1 << kept_digits))
}

proof fn cancel(a: Int, b: Int, factor: Int) {
  require factor > 0
  claim (a <= b) == (a * factor <= b * factor)
}
