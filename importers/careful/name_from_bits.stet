must only panic explicitly

import me/fairdraw { ByteSource, Sampler }

fn main() {
  var sampler = Sampler.new(ByteSource.new([0x80]))
  names = ["ann", "bob", "cy", "di"]
  Console.print(names[sampler.bits(2)])
}
