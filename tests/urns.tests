import big { Nat }
import fairdraw { Urn }
import ./plain { nat }

type Whole = Int where it >= 0
type Wholes = List<Whole> where it.size <= 9
type Limbs = List<u64> where it.size <= 3

fn weights_of(urn: Urn) -> List<Nat> { List.filled_by(urn.size(), at => urn.weight(at)) }

// An index is taken modulo the size.
type Step = set(u8, Int) | set_big(u8, Limbs) | clear(u8) | add(Int) | add_big(Limbs)
type Steps = List<Step> where it.size <= 40

// Makes one change to an urn, and to the plain list that it should match.
fn change(edit urn: Urn, edit weights: List<Nat>, step: Step) {
  match step {
    :add(weight) if weight < 0 => expect urn.add(weight) fails :negative(weights.size)
    :add(weight) => {
      urn.add(weight)
      weights.push(nat(weight))
    }
    :add_big(limbs) => {
      urn.add_big(Nat.from_limbs(limbs))
      weights.push(Nat.from_limbs(limbs))
    }
    _ if weights.is_empty() => {}
    :set(at, weight) if weight < 0 =>
      expect urn.set(at % weights.size, weight) fails :negative(at % weights.size)
    :set(at, weight) => {
      urn.set(at % weights.size, weight)
      weights[at % weights.size] = nat(weight)
    }
    :set_big(at, limbs) => {
      urn.set_big(at % weights.size, Nat.from_limbs(limbs))
      weights[at % weights.size] = Nat.from_limbs(limbs)
    }
    :clear(at) => {
      urn.set(at % weights.size, 0)
      weights[at % weights.size] = nat(0)
    }
  }
}

fn expect_to_hold(urn: Urn, weights: [Nat]) {
  var total = nat(0)
  for weight in weights { total = total.add(weight) }
  expect weights_of(urn) == weights
  expect urn.total() == total
  expect urn.count_above_zero() == weights.count(weight => weight != nat(0))
}

test "an urn reads as a plain list would after any changes" (start: Wholes, steps: Steps) {
  var urn = Urn.new(start.map(weight => Int(weight))), weights = start.map(weight => nat(weight))
  expect_to_hold(urn, weights)
  for step in steps {
    change(edit urn, edit weights, step)
    expect_to_hold(urn, weights)
  }
}

test "an urn may be empty or all zero, but a negative weight is refused" {
  expect_to_hold(Urn.new([]), [])
  expect_to_hold(Urn.from_big([nat(0), nat(0)]), [nat(0), nat(0)])
  expect Urn.new([4, -1, -2]) fails :negative(1)
}
