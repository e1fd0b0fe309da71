must only panic explicitly

import me/fairdraw { BadWeights, Chunk, Dry, TooFewEntries }
import ./calls { Unplugged, make_every_call }

export fn play(words: [Text]) fails BadWeights | Dry | TooFewEntries | Unplugged {
  make_every_call(words)
}

export fn count_bits(chunk: Chunk) -> Int { chunk.count }
