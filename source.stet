// Where bits come from: the trait that a caller's source meets, and two sources that are ready
// made.

import random
import ./types { Chunk }

// A stream of fair, independent bits. How it's cut into chunks makes no difference to the draws.
pub trait Source: Owned {
  type Failure

  // Returns the next bits, or none if there will never be any more. A source whose bits are only
  // late should wait for them. It's called only when a draw needs another bit.
  next_chunk(edit self) -> Chunk? fails Self.Failure
}

// The bits of some bytes, with each byte's highest bit first. It runs dry at their end.
pub type ByteSource { bytes: List<u8>, position: Size } where position <= bytes.size

pub fn ByteSource.new(take bytes: List<u8>) -> ByteSource {
  claim result.unread() == old bytes

  ByteSource { bytes, position: 0 }
}

spec fn ByteSource.unread(self) -> [u8] { @bytes[@position..] }

pub ByteSource is Source {
  fn next_chunk(edit self) -> Chunk? {
    // Each byte is handed over once, in order, and it ends only when they all have been.
    claim (result is none) == (old self).unread().is_empty()
    claim (old self).unread()
      == if result is some(chunk) { bytes_of(chunk) + @unread() } else { @unread() }
    claim if result is some(chunk) { chunk.count % 8 == 0 }

    if @bytes.be64(@position) is some(bits) {
      @position += 8
      return Chunk { bits, count: 64 }
    }

    byte = try @bytes.get(@position)
    @position += 1
    Chunk { bits: byte, count: 8 }
  }
}

// A chunk's whole bytes, in the stream's order.
spec fn bytes_of(chunk: Chunk) -> [u8] { chunk.bits.be_bytes()[8 - chunk.count / 8..] }

// A seeded generator never runs dry, though its bits only look fair.
pub random.Rng is Source {
  fn next_chunk(edit self) -> Chunk? { Chunk { bits: @next(), count: 64 } }
}
