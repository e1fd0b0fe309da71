// Exactly distributed draws from a stream of fair bits.

pub module

import ./reader { Reader }
import ./source

pub trait Source = source.Source
pub type Chunk = source.Chunk
pub type ByteSource = source.ByteSource
pub type Dry = source.Dry

// A double stores this many binary digits after its leading one.
const fraction_bits = 52

// A number that has this many zeros after its binary point is subnormal, and has no leading one.
const subnormal_zeros = 1022

// Makes draws from a source's bits. It can't be copied, since a copy would use the same bits again.
//
// A draw fails with Dry if the source ends before the answer is settled, and passes on any failure
// of the source's own. After either, every draw fails with Dry.
pub unique type Sampler<S: Source> { reader: Reader<S> }

// Makes a sampler. It reads nothing until a draw needs a bit.
pub fn Sampler.new(take source: S) -> Sampler<S> { Sampler { reader: Reader.new(source) } }

// Returns how many of the source's bits the draws have taken. The rest of a chunk doesn't count
// until it's taken too.
pub fn Sampler.bits_used(self) -> Int { @reader.bits_used() }

// Returns the source's next `count` bits as a number, with the first of them highest.
pub fn Sampler.bits(edit self, count: Int) -> u64 fails Dry | S.Failure {
  require 0 <= count <= 64

  @reader.check_usable()
  @reader.read_bits(count)
}

// Returns a uniform real number in [0, 1), rounded down to a double. So every double in that range
// can come up, including 0 and the subnormals, and its probability is exactly the distance to the
// next one. It takes 54 bits on average.
pub fn Sampler.float(edit self) -> F64 fails Dry | S.Failure {
  @reader.check_usable()

  // The stream is the real number's binary digits, so its leading zeros give the exponent.
  exponent = u64(subnormal_zeros - @reader.count_zeros(subnormal_zeros))
  F64.from_bits((exponent << fraction_bits) | @reader.read_bits(fraction_bits))
}
