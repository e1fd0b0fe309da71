// Counts what draws do with a pool whose reserve has grown, for every number that the pool could
// hold and every string of bits. Only the rule says what's right here, and no version of the
// design.

import ./odds { decide }
import ./tests/census { try_every_string }
import ./tests/script { Script }
import ./weights { Weights, pick }

// Of the `cases` equally likely cases, how many gave each answer and left each (value, range).
data Tally { cases: Int, counts: Map<(Int, u64, u64), Int> }

fn tally(
  range: u64,
  reserve: Reserve,
  depth: Int,
  draw: fn(edit Pool, edit Reader<Script>) -> Int fails Dry,
) -> Tally {
  var counts = Map<(Int, u64, u64), Int>()
  for value in 0..range {
    try_every_string(depth, (prefix, strings) => {
      var pool = Pool { value, range, draws: (1 << reserve) / 2 }
      var reader = Reader.new(Script.new(prefix))
      answer = draw(edit pool, edit reader)
      counts.get_or_insert((answer, pool.value, pool.range), 0) += strings
    })
  }

  Tally { cases: Int(range) << depth, counts }
}

// At most one case in 2^settled_to may be unsettled, which is then the most that a share is short.
fn Tally.expect_fair(self, shares: [Int], settled_to: Int) {
  var answers = List.filled(shares.size, 0)
  for (answer, value, range), count in @counts {
    answers[answer] += count

    // Given the answer and the range that's left, each value in that range is as likely as the
    // next.
    expect @counts.get((answer, (value + 1) % range, range)) == count
  }

  expect every answer, count in answers { count * shares.sum() <= shares[answer] * @cases }
  expect @cases - answers.sum() <= @cases >> settled_to
}

// In each list, the first pools have to be filled, and the last are just full enough already.

test "a grown pool gives each integer its share, and what it keeps is still uniform" {
  (range, reserve, depth) =
    each((1, 3, 24), (5, 4, 24), (127, 4, 22), (131, 4, 22), (8_195, 10, 0), (65_539, 13, 0))
  limit = each(5, 6, 7)
  found = tally(u64(range), reserve, depth, (edit pool, edit reader) => {
    Int(pool.draw_below(u64(limit), edit reader))
  })

  found.expect_fair(List.filled(limit, 1), settled_to: max(depth / 2, reserve))
}

test "a grown pool gives an event its odds, and what it keeps is still uniform" {
  (range, reserve, depth) = each((1, 3, 20), (11, 3, 14), (515, 4, 12), (32_771, 7, 6))
  (part, whole) = each((1, 3), (5, 7), (1, 100))
  found = tally(u64(range), reserve, depth, (edit pool, edit reader) => {
    Int(decide(:small(u64(part), u64(whole)), edit pool, edit reader))
  })

  found.expect_fair([whole - part, part], settled_to: 7)
}

test "a grown pool gives each weight its share, and what it keeps is still uniform" {
  (range, reserve, depth) = each((1, 3, 20), (11, 3, 14), (2_051, 4, 12), (32_771, 6, 6))
  shares: List<Int> = each([5, 0, 2, 3].list(), [1, 1, 1000, 0, 1, 30, 7].list())
  weights = Weights.new(shares)
  found = tally(u64(range), reserve, depth, (edit pool, edit reader) => {
    pick(weights, edit pool, edit reader)
  })

  found.expect_fair(shares, settled_to: 6)
}
