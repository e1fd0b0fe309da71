must only panic explicitly

import random
import me/fairdraw { Sampler }

fn main() {
  var sampler = Sampler.new(random.new(7))
  names = ["ann", "bob", "cy"]
  Console.print(names[sampler.below(3)])
}
