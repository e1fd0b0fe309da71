// Samplers for tests, which play back the bits that they're given.

import fairdraw { ByteSource, Chunk, Sampler, Source }

pub type ChunkSize = Int where 1 <= it <= 64

pub type Script { bits: List<Bool>, chunk_size: ChunkSize, position: Size = 0 }

pub fn Script.new(bits: [Bool], chunk_size: ChunkSize = 64) -> Script {
  Script { bits: copy bits, chunk_size }
}

pub Script is Source {
  fn next_chunk(edit self) -> Chunk? {
    next = @bits[@position..].first_items(@chunk_size)
    if next.is_empty() { return none }
    @position += next.size

    // The unused bits are ones, which would show up in a draw if they weren't ignored.
    var bits = u64.max_value()
    for bit in next { bits = (bits <<% 1) | u64(Int(bit)) }
    Chunk { bits, count: next.size }
  }
}

pub fn playing(bits: [Bool], chunk_size: ChunkSize = 64) -> Sampler<Script> {
  Sampler.new(Script.new(bits, chunk_size))
}

pub fn on_bytes(bytes: [u8]) -> Sampler<ByteSource> { Sampler.new(ByteSource.new(copy bytes)) }
