import big { Nat }
import fairdraw { ByteSource, Dry, Sampler, Source }
import random
import ./census { census }
import ./helpers { bits_of, nat }
import ./script { playing }

type Few = Int where 0 <= it <= 70

fn numbers(count: Size) -> List<Int> { List.filled_by(count, at => at) }

// Reads a list as the digits of one number, so that a census can count it.
fn code(digits: [Int], base: Int) -> Int {
  var number = 0
  for digit in digits { number = number * base + digit }
  number
}

// Gives a share of 1 to the code of each list of `count` different digits, and 0 to the rest.
fn selections(count: Size, base: Int) -> List<Int> {
  List.filled_by(base.pow(count), number => {
    Int(Set.of(numbers(count).map(at => number / base.pow(at) % base)).size == count)
  })
}

// Counts the answers to all 65,536 strings of two bytes, leaving out those that run dry.
fn on_two_bytes(draw: fn(edit Sampler<ByteSource>) -> List<Int> fails Dry) -> Map<List<Int>, Int> {
  var counts = Map<List<Int>, Int>()
  for string in 0..65_536 {
    var sampler = Sampler.new(ByteSource.new(u16(string).be_bytes().list()))
    answer = draw(edit sampler) catch _ { continue }
    counts.increment(answer)
  }

  counts
}

fn shuffled<S: Source>(edit sampler: Sampler<S>, count: Size) -> List<Int> {
  var items = numbers(count)
  sampler.shuffle(edit items)
  items
}

test "on two bytes, all 24 orders of four items come up, and none more than its share" {
  counts = on_two_bytes((edit sampler) => shuffled(edit sampler, 4))
  expect counts.size == 24
  expect counts.all((order, count) => order.sorted() == numbers(4) and count <= 2730)
}

test "every order has exactly its share, whatever the draw after it gives" {
  size = each(2..=5)
  found = census(size.pow(size) * 3, 30, (edit sampler) => {
    code(shuffled(edit sampler, size), size) * 3 + sampler.below(3)
  })

  expect found.is_within_shares(selections(size, size).flat_map(share => List.filled(3, share)))
  expect found.is_settled_to(10)
}

test "a shuffle follows README.md's recipe, bit for bit" (seed: u64, size: Few, earlier: Few) {
  var sampler = Sampler.new(random.new(seed)), auditor = Sampler.new(random.new(seed))
  for _ in 0..earlier { expect sampler.below(6) == auditor.below(6) }

  var items = numbers(size)
  for place in 0..size { items.swap(place, place + auditor.below(size - place)) }
  expect shuffled(edit sampler, size) == items
  expect sampler.bits_used() == auditor.bits_used()
  expect sampler.below(1_000_003) == auditor.below(1_000_003)
}

test "a shuffle of fewer than two items takes no bits" {
  size = each(0, 1)
  var sampler = playing([])
  expect shuffled(edit sampler, size) == numbers(size)
}

test "a deck that runs dry is left in its first order" (seed: u64) {
  var generator = random.new(seed), deck = numbers(52)
  var sampler = Sampler.new(ByteSource.new(generator.bytes(20)))
  expect sampler.shuffle(edit deck) fails Dry {}
  expect deck == numbers(52)
}

unique type Ticket { holder: Text }

test "items that borrow or can't be copied are shuffled just as numbers are" {
  names = ["ann", "bob", "cy", "di", "ed"]
  var for_numbers = Sampler.new(random.new(3))
  expected = shuffled(edit for_numbers, 5).map(at => names[at])

  var for_names = Sampler.new(random.new(3)), borrowed = copy names
  for_names.shuffle(edit borrowed)
  expect borrowed == expected

  var for_tickets = Sampler.new(random.new(3)), tickets = names.map(name => Ticket { holder: name })
  for_tickets.shuffle(edit tickets)
  expect every at, ticket in tickets { ticket.holder == expected[at] }
}

test "on two bytes, all 20 deals of 2 below 5 come up, and none more than its share" {
  counts = on_two_bytes((edit sampler) => sampler.deal(2, 5))
  expect counts.size == 20
  expect counts.all((pair, count) => selections(2, 5)[code(pair, 5)] == 1 and count <= 3276)
}

test "every deal has exactly its share" {
  (count, limit) = each((1, 3), (2, 7), (3, 6), (4, 5), (5, 5))
  found = census(limit.pow(count), 30, (edit sampler) => code(sampler.deal(count, limit), limit))
  expect found.is_within_shares(selections(count, limit))
  expect found.is_settled_to(10)
}

test "a deal is the start of the shuffled list, whichever way its limit is given" (
  seed: u64,
  some_count: Few,
  more: Few,
) {
  (count, limit) = each((5, 52), (52, 52), (Int(some_count), some_count + more))
  var for_list = Sampler.new(random.new(seed))
  expected = shuffled(edit for_list, limit)

  var small = Sampler.new(random.new(seed)), large = Sampler.new(random.new(seed))
  expect small.deal(count, limit) == expected[..count]
  expect large.deal_big(count, nat(limit)) == expected[..count].map(nat)
}

// README.md's recipe, which follows each answer back through the swaps to where it began.
fn dealt_by_hand<S: Source>(edit sampler: Sampler<S>, count: Size, limit: Nat) -> List<Nat> {
  partners = List.filled_by(count, at => {
    nat(at).add(sampler.below_big(limit.checked_sub(nat(at)) else panic("the count fits")))
  })

  List.filled_by(count, at => {
    var place = partners[at]
    for earlier in reverse 0..at {
      if partners[earlier] == place { place = nat(earlier) }
    }

    place
  })
}

test "a deal follows README.md's recipe, bit for bit" (seed: u64, count: Few) {
  limit = each(nat(70), nat((1 << 39) + 9), nat(Int.max_value()), nat(1).shl(63).add(nat(9)))
  var sampler = Sampler.new(random.new(seed)), auditor = Sampler.new(random.new(seed))
  expect sampler.deal_big(count, limit) == dealt_by_hand(edit auditor, count, limit)
  if limit.to_integer().to_int() is some(small) {
    expect sampler.deal(count, small).map(nat) == dealt_by_hand(edit auditor, count, limit)
  }

  expect sampler.bits_used() == auditor.bits_used()
  expect sampler.below(1_000_003) == auditor.below(1_000_003)
}

// Fair bits would never do this below so high a limit. The draws are 2^80 and then 2^80 - 1.
test "a deal that draws one huge place twice doesn't give it twice" {
  var sampler = playing(bits_of("1" + "0".repeat(80) + "1".repeat(80)))
  huge = nat(1).shl(80)
  expect sampler.deal_big(2, huge.add(nat(1))) == [huge, nat(0)]
}

test "a deal from a vast range is of different integers in that range" (seed: u64) {
  var sampler = Sampler.new(random.new(seed))
  small = sampler.deal(1000, 10.pow(18))
  expect small.size == 1000 and Set.of(small).size == 1000
  expect small.all(number => 0 <= number < 10.pow(18))

  googol = nat(10).pow(100)
  large = sampler.deal_big(1000, googol)
  expect large.size == 1000 and Set.of(large).size == 1000
  expect large.all(number => number.compare(googol) < 0)
}

test "a deal of nothing takes no bits" {
  limit = each(0, 1, 52)
  var sampler = playing([])
  expect sampler.deal(0, limit).is_empty() and sampler.deal_big(0, nat(limit)).is_empty()
}

test "a deal that's too long for memory runs dry if its source does" {
  var small = playing(List.filled(500, false)), large = playing(List.filled(500, false))
  expect small.deal(Int.max_value(), Int.max_value()) fails Dry {}
  expect large.deal_big(Int.max_value(), nat(10).pow(30)) fails Dry {}
}
