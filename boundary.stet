// A draw with unequal odds cuts [0, 1) into one interval for each outcome, and reads the binary
// digits of a uniform point until it's clear which interval the point is in. After `depth` digits,
// the point is known to lie in one of 2^depth equal *cells*, whose number is those digits.

import big { Nat }

// How many of a boundary's digits are kept. A draw that needs more goes back to the exact numbers.
pub const kept_digits = 62

pub type Depth = Int where 0 <= it <= kept_digits

// A point from 0 to 1, where two intervals meet. It holds the whole part, the first `kept_digits`
// binary digits, and then a bit that's set if any later digit is. That's enough to compare the
// point exactly with the ends of any cell down to that depth, so nothing is rounded.
pub type Boundary { digits: u64 } where digits <= 1 << 63

pub inline fn Boundary.of(part: u64, whole: u64) -> Boundary {
  require part <= whole, whole > 0

  (quotient, remainder) = (part >> 2).div_wide(part <<% kept_digits, whole)
  Boundary { digits: 2 * quotient + u64(Int(remainder != 0)) }
}

pub fn Boundary.of_big(part: Nat, whole: Nat) -> Boundary {
  division = part.shl(kept_digits).long_div_rem(whole) else panic("the whole isn't zero")
  quotient = division.quotient.to_u64() else panic("the part is no more than the whole")
  Boundary { digits: 2 * quotient + u64(Int(not division.remainder.is_zero())) }
}

// Returns how many cells lie wholly below the boundary.
pub inline fn Boundary.cells_below(self, depth: Depth) -> u64 { @digits >> (63 - depth) }

// Returns the first cell that lies wholly at or above the boundary.
pub inline fn Boundary.first_cell_above(self, depth: Depth) -> u64 {
  (@digits + ((u64(1) << (63 - depth)) - 1)) >> (63 - depth)
}
