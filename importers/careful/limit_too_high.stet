must only panic explicitly

import me/fairdraw { ByteSource, Sampler }

fn main() {
  // A release may work out the draw from a fixed byte, and rightly accept it if it's in range.
  var sampler = Sampler.new(ByteSource.new(Random.bytes(1)))
  names = ["ann", "bob", "cy"]
  Console.print(names[sampler.below(4)])
}
