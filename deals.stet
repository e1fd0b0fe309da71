// Shuffles and deals. A shuffle swaps each place in turn with its *partner*, which is that place or
// a later one. A deal is the start of the shuffled list of 0, 1, 2 and so on.

import big { Nat }
import ./integers { below, below_big }
import ./model { DrawnList, are_partners, shuffled }
import ./nats { values_of }
import ./orders { partners_go_on }
import ./pool { Pool }
import ./reader { Reader }
import ./source { Source }
import ./types { Dry }

// A type that can number the places.
trait Place: Owned {
  spec number(self) -> Int

  // Draws one of the places from `place` up to but not including `limit`.
  draw_partner<S: Source>(place: Int, limit: Self, edit pool: Pool, edit reader: Reader<S>) -> Self
    fails Dry | S.Failure
    proved require not reader.has_failed, 0 <= place < limit.number()
}

pub Int is Place {
  spec fn number(self) -> Int { self }

  inline fn draw_partner<S: Source>(
    place: Int,
    limit: Int,
    edit pool: Pool,
    edit reader: Reader<S>,
  ) -> Int {
    place + below(limit - place, edit pool, edit reader)
  }
}

pub Nat is Place {
  spec fn number(self) -> Int { @value() }

  inline fn draw_partner<S: Source>(
    place: Int,
    limit: Nat,
    edit pool: Pool,
    edit reader: Reader<S>,
  ) -> Nat {
    first = Nat.from_u64(u64(place))
    places_left = limit.checked_sub(first) else never
    first.add(below_big(places_left, edit pool, edit reader))
  }
}

// Draws the partners of the first `count` places of `limit`.
internal fn draw_partners<P: Place, S: Source>(
  count: Int,
  limit: P,
  edit pool: Pool,
  edit reader: Reader<S>,
) -> List<P> fails Dry | S.Failure {
  spec before = (old pool).state(old reader)
  spec places = limit.number()

  proved require not reader.has_failed, 0 <= count <= places
  claim fails == reader.has_failed
  claim if succeeds {
    result.size == count and are_partners(numbers_of(result), places)
  }

  claim every stream: List<Bool> {
    if reader.is_reading(stream) {
      (old reader).is_reading(stream)
        and model.partners(stream, before, count, places)
          == if succeeds {
            DrawnList { answers: numbers_of(result), after: pool.state(reader) }
          } else {
            none
          }
    }
  }

  var partners = List<P>()
  for place in 0..count {
    invariant not reader.has_failed and partners.size == place

    // No partner is before its own place, or beyond the last.
    invariant are_partners(numbers_of(partners), places)
    invariant every stream: List<Bool> {
      if reader.is_reading(stream) {
        (old reader).is_reading(stream)
          and model.partners(stream, before, place, places)
            == DrawnList { answers: numbers_of(partners), after: pool.state(reader) }
      }
    }

    prove every stream: List<Bool> {
      if model.partners(stream, before, place + 1, places) is none {
        model.partners(stream, before, count, places) is none
      }
    } by {
      partners_go_on(stream, before, place + 1, count, places)
    }

    partners.push(P.draw_partner(place, limit, edit pool, edit reader))
  }

  partners
}

// Returns the numbers in the first places, given their partners, without making the whole list. No
// later swap touches a place again. So it's enough to remember the numbers that have been swapped
// ahead, since every other place still holds its own number.
internal fn dealt_by(partners: [Int], limit: ProofOnly<Int>) -> List<Int> {
  proved require are_partners(partners, limit)
  claim result == shuffled(partners, limit)[..partners.size]

  var dealt = List<Int>(), moved = Map<Int, Int>()
  for place, partner in partners {
    spec list = shuffled(partners[..place], limit)

    // What's dealt is the list so far, and `moved` describes the rest of it.
    invariant dealt == list[..place]
    invariant every later in place..limit { list[later] == (moved.get(later) else later) }

    dealt.push(moved.get(partner) else partner)
    moved[partner] = moved.get(place) else place
  }

  dealt
}

// The same, for partners of any length.
internal fn dealt_by_big(partners: [Nat], limit: ProofOnly<Nat>) -> List<Nat> {
  proved require are_partners(values_of(partners), limit.value())
  claim values_of(result) == shuffled(values_of(partners), limit.value())[..partners.size]

  var dealt = List<Nat>(), moved = Map<Nat, Nat>()
  for at, partner in partners {
    spec list = shuffled(values_of(partners)[..at], limit.value())

    invariant values_of(dealt) == list[..at]
    invariant every later: Nat {
      if at <= later.value() < limit.value() {
        list[later.value()] == (moved.get(later) else later).value()
      }
    }

    place = Nat.from_u64(u64(at))
    prove every later: Nat { (later == partner) == (later.value() == partner.value()) } by {
      later.equals_by_value(partner)
    }

    dealt.push(moved.get(partner) else partner)
    moved[partner] = moved.get(place) else place
  }

  dealt
}

spec fn numbers_of<P: Place>(places: [P]) -> [Int] { places.map(place => place.number()) }
