// Numbers and bits that several files of tests use.

import fairdraw { ByteSource, Sampler }

pub const eight_bytes: List<u8> = [0x9a, 0xbc, 0xde, 0xf0, 0x12, 0x34, 0x56, 0x78]

pub fn on_bytes(bytes: [u8]) -> Sampler<ByteSource> { Sampler.new(ByteSource.new(copy bytes)) }
