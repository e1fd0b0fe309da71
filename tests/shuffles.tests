import fairdraw { ByteSource, Dry, Sampler }
import random
import ./census { census }
import ./script { playing }

type Few = Int where 0 <= it <= 70

fn numbers(count: Size) -> List<Int> { List.filled_by(count, at => at) }

// Reads a list as the digits of one number, so that a census can count it.
fn code(digits: [Int], base: Int) -> Int {
  var number = 0
  for digit in digits { number = number * base + digit }
  number
}

// Gives a share of 1 to the code of each list of `count` different digits, and 0 to the rest.
fn selections(count: Size, base: Int) -> List<Int> {
  List.filled_by(base.pow(count), number => {
    Int(Set.of(numbers(count).map(at => number / base.pow(at) % base)).size == count)
  })
}

// Counts the answers to all 65,536 strings of two bytes, leaving out those that run dry.
fn on_two_bytes(draw: fn(edit Sampler<ByteSource>) -> List<Int> fails Dry) -> Map<List<Int>, Int> {
  var counts = Map<List<Int>, Int>()
  for string in 0..65_536 {
    var sampler = Sampler.new(ByteSource.new(u16(string).be_bytes().list()))
    answer = draw(edit sampler) catch _ { continue }
    counts.increment(answer)
  }

  counts
}

fn shuffled<S: fairdraw.Source>(edit sampler: Sampler<S>, count: Size) -> List<Int> {
  var items = numbers(count)
  sampler.shuffle(edit items)
  items
}

test "on two bytes, all 24 orders of four items come up, and none more than its share" {
  counts = on_two_bytes((edit sampler) => shuffled(edit sampler, 4))
  expect counts.size == 24
  expect counts.all((order, count) => order.sorted() == numbers(4) and count <= 2730)
}

test "every order has exactly its share, whatever the draw after it gives" {
  size = each(2..=5)
  found = census(size.pow(size) * 3, 30, (edit sampler) => {
    code(shuffled(edit sampler, size), size) * 3 + sampler.below(3)
  })

  expect found.is_within_shares(selections(size, size).flat_map(share => List.filled(3, share)))
  expect found.is_settled_to(10)
}

test "a shuffle follows README.md's recipe, bit for bit" (seed: u64, size: Few, earlier: Few) {
  var sampler = Sampler.new(random.new(seed)), auditor = Sampler.new(random.new(seed))
  for _ in 0..earlier { expect sampler.below(6) == auditor.below(6) }

  var items = numbers(size)
  for place in 0..size { items.swap(place, place + auditor.below(size - place)) }
  expect shuffled(edit sampler, size) == items
  expect sampler.bits_used() == auditor.bits_used()
  expect sampler.below(1_000_003) == auditor.below(1_000_003)
}

test "a shuffle of fewer than two items takes no bits" {
  size = each(0, 1)
  var sampler = playing([])
  expect shuffled(edit sampler, size) == numbers(size)
}

test "a deck that runs dry is left in its first order" (seed: u64) {
  var generator = random.new(seed), deck = numbers(52)
  var sampler = Sampler.new(ByteSource.new(generator.bytes(20)))
  expect sampler.shuffle(edit deck) fails Dry {}
  expect deck == numbers(52)
}

unique type Ticket { holder: Text }

test "items that borrow or can't be copied are shuffled just as numbers are" {
  names = ["ann", "bob", "cy", "di", "ed"]
  var for_numbers = Sampler.new(random.new(3))
  expected = shuffled(edit for_numbers, 5).map(at => names[at])

  var for_names = Sampler.new(random.new(3)), borrowed = copy names
  for_names.shuffle(edit borrowed)
  expect borrowed == expected

  var for_tickets = Sampler.new(random.new(3)), tickets = names.map(name => Ticket { holder: name })
  for_tickets.shuffle(edit tickets)
  expect every at, ticket in tickets { ticket.holder == expected[at] }
}
