must only panic explicitly

import me/fairdraw { ByteSource, Sampler, Weights }

fn main() {
  var sampler = Sampler.new(ByteSource.new([0x80]))
  names = ["ann", "bob", "cy"]
  Console.print(names[sampler.choose(Weights.new([1, 2, 3]))])
}
