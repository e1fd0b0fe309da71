// Works out how the shuffled list of 0, 1, 2 and so on begins, without making that list.
//
// A shuffle swaps each place in turn with its *partner*, which is that place or a later one. No
// later swap touches the place again. So it's enough to remember the numbers that have been swapped
// ahead, since every other place still holds its own number.

import big { Nat }

// Returns the numbers in the first places, given their partners.
internal fn dealt_by(partners: [Int]) -> List<Int> {
  var dealt = List<Int>(), moved = Map<Int, Int>()
  for place, partner in partners {
    dealt.push(moved.get(partner) else partner)
    moved[partner] = moved.get(place) else place
  }

  dealt
}

// The same, for partners of any length.
internal fn dealt_by_big(partners: [Nat]) -> List<Nat> {
  var dealt = List<Nat>(), moved = Map<Nat, Nat>()
  for at, partner in partners {
    place = Nat.from_u64(u64(at))
    dealt.push(moved.get(partner) else partner)
    moved[partner] = moved.get(place) else place
  }

  dealt
}
