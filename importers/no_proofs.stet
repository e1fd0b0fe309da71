import me/fairdraw { ByteSource, Sampler }

fn main() {
  var sampler = Sampler.new(ByteSource.new(Random.bytes(64)))
  Console.print(["ann", "bob", "cy"][sampler.below(3)])
}
