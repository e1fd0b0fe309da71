must only panic explicitly

import me/fairdraw { ByteSource, Sampler, Urn }

fn main() {
  var sampler = Sampler.new(ByteSource.new([0x9a, 0xbc, 0xde, 0xf0, 0x12, 0x34, 0x56, 0x78]))
  names = ["ann", "bob", "cy"]
  urn = Urn.new([5, 0, 3])
  if urn.count_above_zero() != 0 { Console.print(names[sampler.draw(urn)]) }
}
