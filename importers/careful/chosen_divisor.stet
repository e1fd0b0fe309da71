must only panic explicitly

import me/fairdraw { ByteSource, Sampler, Weights }

fn main() {
  var sampler = Sampler.new(ByteSource.new([0x40]))
  weights = [1, 0, 3]
  i = sampler.choose(Weights.new(weights))
  Console.print("{12 / weights[i]}")
}
