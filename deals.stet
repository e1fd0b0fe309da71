// Works out how the shuffled list of 0, 1, 2 and so on begins, without making that list.
//
// A shuffle swaps each place in turn with its *partner*, which is that place or a later one. No
// later swap touches the place again. So it's enough to remember the numbers that have been swapped
// ahead, since every other place still holds its own number.

import big { Nat }
import ./model { are_partners, shuffled }
import ./nats { values_of }

// Returns the numbers in the first places, given their partners.
internal fn dealt_by(partners: [Int], limit: ProofOnly<Int>) -> List<Int> {
  proved require are_partners(partners, limit)
  claim result == shuffled(partners, limit)[..partners.size]

  var dealt = List<Int>(), moved = Map<Int, Int>()
  for place, partner in partners {
    spec list = shuffled(partners[..place], limit)

    // What's dealt is the list so far, and `moved` describes the rest of it.
    invariant dealt == list[..place]
    invariant every later in place..limit { list[later] == (moved.get(later) else later) }

    dealt.push(moved.get(partner) else partner)
    moved[partner] = moved.get(place) else place
  }

  dealt
}

// The same, for partners of any length.
internal fn dealt_by_big(partners: [Nat], limit: ProofOnly<Nat>) -> List<Nat> {
  proved require are_partners(values_of(partners), limit.value())
  claim values_of(result) == shuffled(values_of(partners), limit.value())[..partners.size]

  var dealt = List<Nat>(), moved = Map<Nat, Nat>()
  for at, partner in partners {
    spec list = shuffled(values_of(partners)[..at], limit.value())

    invariant values_of(dealt) == list[..at]
    invariant every later: Nat {
      if at <= later.value() < limit.value() {
        list[later.value()] == (moved.get(later) else later).value()
      }
    }

    place = Nat.from_u64(u64(at))
    prove every later: Nat { (later == partner) == (later.value() == partner.value()) } by {
      later.equals_by_value(partner)
    }

    dealt.push(moved.get(partner) else partner)
    moved[partner] = moved.get(place) else place
  }

  dealt
}
