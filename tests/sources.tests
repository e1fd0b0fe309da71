import fairdraw { ByteSource, Chunk, Dry, Sampler, Source }
import random
import ./script { ChunkSize, bits_of, bits_of_words, playing }

type BitCount = Int where 0 <= it <= 64

test "bits come out in order, however the source cuts them up" (
  words: List<u64>,
  chunk_size: ChunkSize,
  counts: List<BitCount>,
) {
  stream = bits_of_words(words)
  var sampler = playing(stream, chunk_size), used = 0
  for count in counts {
    if used + count > stream.size {
      expect sampler.bits(count) fails Dry {}
      return
    }

    drawn = bits_of(sampler.bits(count).to_radix(2, 64))
    expect drawn == List.filled(64 - count, false) + stream[used..used + count]
    used += count
    expect sampler.bits_used() == used
  }
}

test "a byte source gives every bit of its bytes, and then runs dry" (bytes: List<u8>) {
  var sampler = Sampler.new(ByteSource.new(bytes))
  for byte in bytes {
    expect sampler.bits(3) == byte >> 5
    expect sampler.bits(5) == byte & 31
  }

  expect sampler.bits(1) fails Dry {}
}

test "a seeded generator is a source" {
  var sampler = Sampler.new(random.new(7)), generator = random.new(7)
  for _ in 0..3 { expect sampler.bits(64) == generator.next() }
}

data Unplugged {}

// Gives one byte of ones, fails once, and then works again.
type Flaky { calls: Int = 0 }

Flaky is Source {
  fn next_chunk(edit self) -> Chunk? fails Unplugged {
    @calls += 1
    if @calls == 2 { fail Unplugged {} }
    Chunk { bits: 0xff, count: 8 }
  }
}

test "a source isn't asked until a bit is needed, and its own failure ends the sampler" {
  var sampler = Sampler.new(Flaky {})
  expect sampler.bits(8) == 0xff
  expect sampler.bits(0) == 0
  expect sampler.bits(1) fails Unplugged {}
  expect sampler.bits(1) fails Dry {}
}
