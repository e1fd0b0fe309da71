must only panic explicitly

import me/fairdraw { ByteSource, Sampler }

fn main() {
  var sampler = Sampler.new(ByteSource.new([0x12, 0x34, 0x56, 0x78]))
  var deck: List<Int> = [1, 2, 3, 4, 5]
  for i in 1..=4 {
    invariant deck.size == 5

    deck.swap(i, sampler.below(i + 1))
  }

  Console.print("{deck}")
}
