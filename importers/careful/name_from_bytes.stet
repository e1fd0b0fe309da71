must only panic explicitly

import me/fairdraw { ByteSource, Sampler }

fn main() {
  var sampler = Sampler.new(ByteSource.new([0x40]))
  names = ["ann", "bob", "cy"]
  Console.print(names[sampler.below(3)])
}
