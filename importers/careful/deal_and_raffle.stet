must only panic explicitly

import me/fairdraw { ByteSource, Sampler, Urn }

fn main() {
  var sampler = Sampler.new(ByteSource.new(Random.bytes(128)))
  var names = ["ann", "bob", "cy", "di", "ed"]
  sampler.shuffle(edit names)
  var picked = List<Str>(), urn = Urn.new([5, 0, 3, 2, 4])
  for at in sampler.deal(3, 5) { picked.push(names[at]) }
  for winner in sampler.draw_winners(edit urn, 2) { picked.push(names[winner]) }
  Console.print("{picked.size} {names.sorted().join(",")}")
}
