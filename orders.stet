// Lemmas about the model's shuffled list, for the proofs that shuffles and deals follow it and that
// it's fair.

import ./model { State, are_partners, partners, shuffled }

pub spec fn are_different(numbers: [Int]) -> Bool {
  every later in 0..numbers.size {
    every earlier in 0..later { numbers[earlier] != numbers[later] }
  }
}

// Whether these are different integers from 0 to limit - 1.
pub spec fn is_selection(numbers: [Int], limit: Int) -> Bool {
  are_different(numbers) and every number in numbers { 0 <= number < limit }
}

pub proof fn swaps_repeat_nothing(partners: [Int], limit: Int) {
  decreases partners.size
  claim is_selection(shuffled(partners, limit), limit)

  if partners.size > 0 { swaps_repeat_nothing(partners[..partners.size - 1], limit) }
}

// A draw that runs dry partway has run dry.
pub proof fn partners_stay_dry(stream: [Bool], state: State, done: Int, count: Int, limit: Int) {
  require done <= count <= limit
  decreases count - done
  claim if partners(stream, state, done, limit) is none {
    partners(stream, state, count, limit) is none
  }

  if done < count { partners_stay_dry(stream, state, done, count - 1, limit) }
}
