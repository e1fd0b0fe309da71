must only panic explicitly

import me/fairdraw { Chunk, Sampler, Source }

type OwnBits { left: List<u64> }

OwnBits is Source {
  fn next_chunk(edit self) -> Chunk? { Chunk { bits: try @left.pop(), count: 1 } }
}

fn main() {
  var sampler = Sampler.new(OwnBits { left: [0, 1] })
  names = ["ann", "bob", "cy"]
  Console.print(names[sampler.below(3)])
}
