// Numbers and streams of bits that several files of tests use. None of it calls the package.

import big { Nat }
import random { Rng }

pub type Whole = Int where it >= 0
pub type Wholes = List<Whole> where it.size <= 9
pub type Limit = Int where it >= 1
pub type BitCount = Int where 0 <= it <= 64

// The words of one Nat, and of several.
pub type Limbs = List<u64> where it.size <= 3
pub type Bigs = List<Limbs> where it.size <= 9

// How many of a boundary's digits a stream follows.
pub type Followed = Int where 0 <= it <= 260

pub const eight_bytes: List<u8> = [0x9a, 0xbc, 0xde, 0xf0, 0x12, 0x34, 0x56, 0x78]

pub fn nat(n: Int) -> Nat { Nat.from_u64(u64(n)) }

pub fn total_of(weights: [Nat]) -> Nat {
  var sum = nat(0)
  for weight in weights { sum = sum.add(weight) }
  sum
}

// Makes weights from generated numbers. The one keeps them from being all zero.
pub fn big_with_a_one(shares: [Limbs]) -> List<Nat> {
  [nat(1)] + shares.map(share => Nat.from_limbs(share))
}

pub fn zeros(count: Size) -> List<Bool> { List.filled(count, false) }
pub fn ones(count: Size) -> List<Bool> { List.filled(count, true) }

// Reads bits that are written like "0110".
pub fn bits_of(digits: Str) -> List<Bool> { digits.bytes.map(digit => digit == '1') }

// Returns the bits of some words, with each word's highest bit first.
pub fn bits_of_words(words: [u64]) -> List<Bool> {
  words.flat_map(word => bits_of(word.to_radix(2, 64)))
}

// Returns the bits of a generator's next words.
pub fn seeded_bits(edit generator: Rng, words: Size) -> List<Bool> {
  bits_of_words(List.filled_by(words, _ => generator.next()))
}

// Returns the first digits of the boundary where one outcome's interval starts, and then the bits
// of `tail`. The outcome is `pick`, modulo the number of weights.
pub fn following_a_boundary(weights: [Nat], pick: u8, followed: Followed, tail: u64) -> List<Bool> {
  part = total_of(weights[..pick % weights.size])
  division = part.shl(followed).div_rem(total_of(weights)) else panic("the total isn't zero")
  List.filled_by(followed, at => division.quotient.has_bit(followed - 1 - at))
    + bits_of_words([tail])
}
