// Lists of whole numbers of any length.

import big { Nat }

pub fn sum_of(numbers: [Nat]) -> Nat {
  claim result.value() == values_of(numbers).sum()
  claim (result.value() == 0) == numbers.all(number => number.value() == 0)

  var sum = Nat.zero()
  for number in numbers { sum = sum.add(number) }
  sum
}

internal fn to_nats(numbers: [Int]) -> List<Nat> {
  proved require every number in numbers { number >= 0 }
  claim values_of(result) == numbers

  var nats = List<Nat>()
  for number in numbers { nats.push(Nat.from_u64(u64(number))) }

  nats
}

pub spec fn values_of(numbers: [Nat]) -> [Int] { numbers.map(number => number.value()) }
