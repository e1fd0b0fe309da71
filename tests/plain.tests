// A plain version of the sampler, which tests compare with the real one. It reads one bit at a
// time, keeps every number as a Nat, and calls none of the package's code.

import big { Integer, Nat }
import ./helpers { nat }

pub data OutOfBits {}

pub type Plain { stream: List<Bool>, pub readonly used: Size, value: Nat, range: Nat, draws: Size }

pub fn Plain.new(take stream: List<Bool>, draws: Size) -> Plain {
  Plain { stream, used: 0, value: nat(0), range: nat(1), draws }
}

fn is_less(a: Nat, b: Nat) -> Bool { a.compare(b) < 0 }
fn minus(a: Nat, b: Nat) -> Nat { a.checked_sub(b) else panic("it isn't negative") }
fn divide(a: Nat, b: Nat) -> Nat { a.div_rem(b)?.quotient else panic("it isn't by zero") }
fn divide_up(a: Nat, b: Nat) -> Nat { divide(minus(a.add(b), nat(1)), b) }

fn Plain.bit(edit self) -> Int {
  bit = @stream.get(@used) else fail OutOfBits {}
  @used += 1
  Int(bit)
}

pub fn Plain.append_bits(edit self, start: Nat, count: Size) -> Nat {
  var number = start
  for _ in 0..count { number = number.shl(1).add(nat(@bit())) }
  number
}

fn Plain.reserve(self) -> Int { min(@draws.bit_width(), 24) }

fn Plain.from_pool(edit self, limit: Nat) -> Nat {
  enough = nat(1).shl(minus(limit, nat(1)).bit_length() + @reserve())
  plenty = enough.shl(@reserve())
  @draws += 1
  loop {
    if is_less(@range, enough) {
      while is_less(@range, plenty) and @range.bit_length() < 64 {
        @value = @append_bits(copy @value, 1)
        @range = @range.shl(1)
      }
    }

    usable = divide(@range, limit).mul(limit)
    if is_less(@value, usable) { break }
    (@value, @range) = (minus(@value, usable), minus(@range, usable))
  }

  drawn = minus(@value, divide(@value, limit).mul(limit))
  (@value, @range) = (divide(@value, limit), divide(@range, limit))
  drawn
}

pub fn Plain.below(edit self, limit: Nat) -> Nat {
  largest = minus(limit, nat(1))
  low_width = max(largest.bit_length() - 39, 0)
  high_limit = largest.shr(low_width).add(nat(1))
  loop {
    high = if high_limit.count_ones() == 1 {
      @append_bits(nat(0), high_limit.bit_length() - 1)
    } else {
      @from_pool(high_limit)
    }

    drawn = @append_bits(high, low_width)
    if is_less(drawn, limit) { return drawn }
  }
}

pub fn Plain.choose(edit self, weights: [Nat]) -> Int {
  var sums: List<Nat> = [nat(0)]
  for at, weight in weights { sums.push(sums[at].add(weight)) }
  total = sums[weights.size]
  if weights.find(total) is some(certain) { return certain }

  first_depth = min(@reserve() + min((weights.size - 1).bit_width(), @reserve()), 39)
  var depth = first_depth, cell = @from_pool(nat(1).shl(first_depth))
  loop {
    for outcome in 0..weights.size {
      first = divide_up(sums[outcome].shl(depth), total)
      end = divide(sums[outcome + 1].shl(depth), total)
      if is_less(cell, first) or not is_less(cell, end) { continue }
      if depth == first_depth {
        @value = @value.mul(minus(end, first)).add(minus(cell, first))
        @range = @range.mul(minus(end, first))
      }

      return outcome
    }

    cell = @append_bits(copy cell, 1)
    depth += 1
  }
}

pub fn Plain.chance(edit self, numerator: Nat, denominator: Nat) -> Bool {
  @choose([numerator, minus(denominator, numerator)]) == 0
}

// Adds up place values until a double has no room for the next one.
pub fn Plain.float(edit self) -> F64 {
  var sum = 0.0, place = 0.5, significant = 0
  while significant < 53 and place > 0.0 {
    sum += F64(@bit()) * place
    if sum > 0.0 { significant += 1 }
    place /= 2.0
  }

  sum
}

// A double's exact value, as a multiple of the tiniest one.
fn exact(number: F64) -> Integer {
  (fraction, exponent) = number.frexp()
  digits = Integer.from_float(fraction.ldexp(53)) else panic("it's finite")
  digits.shl(exponent + 1074).shr(53)
}

fn next_up(number: F64) -> F64 { number.nextafter(F64.infinity()) }
fn next_down(number: F64) -> F64 { number.nextafter(-F64.infinity()) }
fn gap_above(number: F64) -> F64 { next_up(number) - number }

// Picks a cell as wide as the widest gap, and halves it until no double is inside it. An end that
// fills just half of its cell is decided first.
pub fn Plain.float_between(edit self, low: F64, high: F64) -> F64 {
  widest = max(gap_above(low), gap_above(next_down(high)))
  scale = exact(widest).magnitude.bit_length() - 1
  var from = low, to = high
  if 2.0 * gap_above(low) == widest and low.floor_mod(widest) != 0.0 {
    if @is_in_one_gap(low, low, high) { return low }
    from = next_up(low)
  } else if 2.0 * gap_above(next_down(high)) == widest and high.floor_mod(widest) != 0.0 {
    if @is_in_one_gap(next_down(high), low, high) { return next_down(high) }
    to = next_down(high)
  }

  first = exact(from).shr(scale)
  count = exact(to).sub_int(1).shr(scale).sub(first).add_int(1)
  loop {
    cell = first.add(@below(count.magnitude).to_integer()).to_int() else panic("it has 53 digits")
    var start = F64(cell) * widest, width = widest
    while gap_above(start) < width {
      width /= 2.0
      start += F64(@bit()) * width
    }

    if from <= start < to { return start }
  }
}

fn Plain.is_in_one_gap(edit self, number: F64, low: F64, high: F64) -> Bool {
  @chance(exact(gap_above(number)).magnitude, exact(high).sub(exact(low)).magnitude)
}
