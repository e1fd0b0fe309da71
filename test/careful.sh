#!/bin/sh
# A program under `must only panic explicitly` has to prove its own indexes and sums. These ones use
# a draw with no check on its answer, and have to prove, release and print the right thing.
set -eu

. test/new_program.sh
new_program "$package"

# Writes a program whose main has a sampler on the source $1, and then the lines $2. Any imports and
# declarations that it needs are in $3.
write() {
  cat > src/main.stet <<END
must only panic explicitly

import me/fairdraw { ByteSource, Chunk, Sampler, Source, Urn, Weights }
${3-}

fn main() {
  var sampler = Sampler.new($1)
  $2
}
END
}

prints() {
  stet prove
  stet release
  printed=$(out/main)
  [ "$printed" = "$1" ] || { echo "expected $1, but it printed $printed"; exit 1; }
}

# The program has to be refused, and because of the guard $1.
is_refused_for() {
  for command in prove release; do
    if stet "$command" > report 2>&1; then
      echo "stet $command accepted an index that can be out of range"
      exit 1
    fi

    grep -F "Can't prove \`$1\`" report || { cat report; exit 1; }
  done
}

names='names = ["ann", "bob", "cy"]'

write 'ByteSource.new([0x40])' "$names
  Console.print(names[sampler.below(3)])"
prints bob

write 'OwnBits { left: [0, 1] }' "$names
  Console.print(names[sampler.below(3)])" '
type OwnBits { left: List<u64> }

OwnBits is Source {
  fn next_chunk(edit self) -> Chunk? { Chunk { bits: try @left.pop(), count: 1 } }
}'
prints cy

write 'random.new(7)' "$names
  Console.print(names[sampler.below(3)])" 'import random'
prints cy

write 'ByteSource.new([0x80])' "$names
  Console.print(names[sampler.choose(Weights.new([1, 2, 3]))])"
prints cy

write 'ByteSource.new([0x40])' 'weights = [1, 0, 3]
  i = sampler.choose(Weights.new(weights))
  Console.print("{12 / weights[i]}")'
prints 4

write 'ByteSource.new([0x40, 0, 0, 0])' \
  'Console.print("{(1 + sampler.below(6)) + (1 + sampler.below(6))}")'
prints 4

write 'ByteSource.new([0x12, 0x34, 0x56, 0x78])' 'var deck: List<Int> = [1, 2, 3, 4, 5]
  for i in 1..=4 {
    invariant deck.size == 5

    deck.swap(i, sampler.below(i + 1))
  }

  Console.print("{deck}")'
prints '[3, 1, 4, 5, 2]'

write 'ByteSource.new([0x80])' 'names = ["ann", "bob", "cy", "di"]
  Console.print(names[sampler.bits(2)])'
prints cy

write 'ByteSource.new(Random.bytes(400))' 'delay = sampler.float_between(0.5, 2.0)
  Console.print("{delay.to_int(0, 2) is not none}")
  if delay < 0.5 or delay >= 2.0 { never }'
prints true

write 'ByteSource.new(List.filled(64, u8(0)))' 'limit = Nat.from_u64(10).pow(30)
  rest = limit.checked_sub(sampler.below_big(limit)) else never
  Console.print("{rest}")' 'import big { Nat }'
prints 1000000000000000000000000000000

write 'ByteSource.new(Random.bytes(128))' 'var names = ["ann", "bob", "cy", "di", "ed"]
  sampler.shuffle(edit names)
  var picked = List<Str>(), urn = Urn.new([5, 0, 3, 2, 4])
  for at in sampler.deal(3, 5) { picked.push(names[at]) }
  for winner in sampler.draw_winners(edit urn, 2) { picked.push(names[winner]) }
  Console.print("{picked.size} {names.sorted().join(",")}")'
prints '5 ann,bob,cy,di,ed'

# An index that really can be out of range is refused, and for that reason. The byte isn't fixed,
# since a release may work out the draw from one that is, and rightly accept it if it's in range.
write 'ByteSource.new(Random.bytes(1))' "$names
  Console.print(names[sampler.below(4)])"
is_refused_for 'sampler.below(4) < 3'

# Asking who's left in an urn costs no bounds, of its own draws or of any others.
bytes='ByteSource.new([0x9a, 0xbc, 0xde, 0xf0, 0x12, 0x34, 0x56, 0x78])'
ask_and_draw='urn = Urn.new([5, 0, 3])
  if urn.count_above_zero() != 0 { Console.print(names[sampler.draw(urn)]) }'

write "$bytes" "$names
  $ask_and_draw"
prints ann

write "$bytes" "$names"'
  var urn = Urn.new([5, 0, 3])
  winners = sampler.draw_winners(edit urn, 1)
  Console.print("{winners[0]} {urn.count_above_zero()} {names[sampler.below(3)]}")'
prints '0 1 bob'

write "$bytes" 'names = ["ann", "bob", "cy", "di"]
  var urn = Urn.new([5, 0, 3, 2]), picked = List<Str>()
  count = min(5, urn.count_above_zero())
  for winner in sampler.draw_winners(edit urn, count) { picked.push(names[winner]) }
  Console.print("{picked.join(",")} {urn.count_above_zero()}")'
prints 'cy,ann,di 0'

write "$bytes" 'names = ["ann", "bob"]'"
  $ask_and_draw"
is_refused_for 'sampler.draw(urn) < 2'
