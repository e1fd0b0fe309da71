must only panic explicitly

import me/fairdraw { ByteSource, Sampler }

fn main() {
  var sampler = Sampler.new(ByteSource.new(Random.bytes(400)))
  delay = sampler.float_between(0.5, 2.0)
  Console.print("{delay.to_int(0, 2) is not none}")
  if delay < 0.5 or delay >= 2.0 { never }
}
