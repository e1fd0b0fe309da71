must only panic explicitly

import me/fairdraw { BadWeights, ByteSource, Dry, Sampler, TooFewEntries, Urn }

export fn prize(bytes: [u8]) -> Int? {
  var sampler = Sampler.new(ByteSource.new(copy bytes))
  urn = Urn.new([5, 0, 3]) catch _ { return none }
  if urn.count_above_zero() == 0 { return none }
  index = sampler.draw(urn) catch _ { return none }
  [10, 20, 30][index]
}

export fn roll(bytes: [u8]) -> Int fails Dry {
  var sampler = Sampler.new(ByteSource.new(copy bytes))
  sampler.below(6)
}

export fn raffle(bytes: [u8], weights: [Int], count: Size) -> List<Size>
    fails BadWeights | Dry | TooFewEntries {
  var sampler = Sampler.new(ByteSource.new(copy bytes)), urn = Urn.new(weights)
  sampler.draw_winners(edit urn, count)
}

// C gets a failure as plain data, so it has to ask for the words.
export fn dry_text(failure: Dry) -> Text { "{failure}" }
