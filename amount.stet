// A whole number of any length, which needs no memory of its own while it fits in a word. With only
// Nats, a large raffle spends most of its time making them and following their pointers.

import big { Nat }

pub type Amount = small(u64) | large(Nat)

pub fn Amount.of(take number: Nat) -> Amount {
  claim result.value() == (old number).value()

  if number.to_u64() is some(word) { :small(word) } else { :large(number) }
}

pub fn Amount.to_nat(self) -> Nat {
  claim result.value() == @value()

  match self {
    :small(word) => Nat.from_u64(word)
    :large(number) => number
  }
}

pub inline fn Amount.add(self, other: Amount) -> Amount {
  claim result.value() == @value() + other.value()

  if self is :small(a) and other is :small(b) and a.checked_add(b) is some(sum) {
    return :small(sum)
  }

  :large(@to_nat().add(other.to_nat()))
}

// Returns none if `other` is larger.
pub inline fn Amount.checked_sub(self, other: Amount) -> Amount? {
  claim if result is some(rest) { rest.value() == @value() - other.value() }
  claim (result is none) == (other.value() > @value())

  if self is :small(a) and other is :small(b) { return :small(try a.checked_sub(b)) }
  Amount.of(try @to_nat().checked_sub(other.to_nat()))
}

pub spec fn Amount.value(self) -> Int {
  claim result >= 0

  match self {
    :small(word) => word
    :large(number) => number.value()
  }
}
