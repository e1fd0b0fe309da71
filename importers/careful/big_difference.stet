must only panic explicitly

import big { Nat }
import me/fairdraw { ByteSource, Sampler }

fn main() {
  var sampler = Sampler.new(ByteSource.new(List.filled(64, u8(0))))
  limit = Nat.from_u64(10).pow(30)
  rest = limit.checked_sub(sampler.below_big(limit)) else never
  Console.print("{rest}")
}
