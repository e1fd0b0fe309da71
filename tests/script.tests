// A source for tests, which plays back the bits that it's given.

import fairdraw { Chunk, Sampler, Source }

pub type ChunkSize = Int where 1 <= it <= 64

pub type Script { bits: List<Bool>, chunk_size: ChunkSize, position: Size = 0 }

pub fn Script.new(bits: [Bool], chunk_size: ChunkSize = 64) -> Script {
  Script { bits: copy bits, chunk_size }
}

pub Script is Source {
  fn next_chunk(edit self) -> Chunk? {
    next = @bits[@position..].first_items(@chunk_size)
    if next.is_empty() { return none }
    @position += next.size

    // The unused bits are ones, which would show up in a draw if they weren't ignored.
    var bits = u64.max_value()
    for bit in next { bits = (bits <<% 1) | u64(Int(bit)) }
    Chunk { bits, count: next.size }
  }
}

pub fn playing(bits: [Bool], chunk_size: ChunkSize = 64) -> Sampler<Script> {
  Sampler.new(Script.new(bits, chunk_size))
}

// Reads bits that are written like "0110".
pub fn bits_of(digits: Str) -> List<Bool> { digits.bytes.map(digit => digit == '1') }

// Returns the bits of some words, with each word's highest bit first.
pub fn bits_of_words(words: [u64]) -> List<Bool> {
  words.flat_map(word => bits_of(word.to_radix(2, 64)))
}
