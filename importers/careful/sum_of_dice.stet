must only panic explicitly

import me/fairdraw { ByteSource, Sampler }

fn main() {
  var sampler = Sampler.new(ByteSource.new([0x40, 0, 0, 0]))
  Console.print("{(1 + sampler.below(6)) + (1 + sampler.below(6))}")
}
