// A whole number of any length, which needs no memory of its own while it fits in a word. With only
// Nats, a large raffle spends most of its time making them and following their pointers.

import big { Nat }

pub type Amount = small(u64) | large(Nat)

pub fn Amount.of(take number: Nat) -> Amount {
  if number.to_u64() is some(word) { :small(word) } else { :large(number) }
}

pub fn Amount.to_nat(self) -> Nat {
  match self {
    :small(word) => Nat.from_u64(word)
    :large(number) => number
  }
}

pub inline fn Amount.add(self, other: Amount) -> Amount {
  if self is :small(a) and other is :small(b) and a.checked_add(b) is some(sum) {
    return :small(sum)
  }

  :large(@to_nat().add(other.to_nat()))
}

// Returns none if `other` is larger.
pub inline fn Amount.checked_sub(self, other: Amount) -> Amount? {
  if self is :small(a) and other is :small(b) { return :small(try a.checked_sub(b)) }
  Amount.of(try @to_nat().checked_sub(other.to_nat()))
}
