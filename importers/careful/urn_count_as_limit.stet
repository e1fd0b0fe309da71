must only panic explicitly

import me/fairdraw { ByteSource, Sampler, Urn }

fn main() {
  var sampler = Sampler.new(ByteSource.new([0x9a, 0xbc, 0xde, 0xf0, 0x12, 0x34, 0x56, 0x78]))
  names = ["ann", "bob", "cy", "di"]
  var urn = Urn.new([5, 0, 3, 2]), picked = List<Str>()
  count = min(5, urn.count_above_zero())
  for winner in sampler.draw_winners(edit urn, count) { picked.push(names[winner]) }
  Console.print("{picked.join(",")} {urn.count_above_zero()}")
}
