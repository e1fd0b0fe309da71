// Lemmas about the model's shuffled list, for the proofs that shuffles and deals follow it and that
// it's fair.

import ./model { State, partners, shuffled }

pub spec fn are_different(numbers: [Int]) -> Bool {
  every later in 0..numbers.size {
    every earlier in 0..later { numbers[earlier] != numbers[later] }
  }
}

// Whether these are different integers from 0 to limit - 1.
pub spec fn is_selection(numbers: [Int], limit: Int) -> Bool {
  are_different(numbers) and every number in numbers { 0 <= number < limit }
}

pub proof fn swaps_repeat_nothing(partners: [Int], limit: Int) {
  decreases partners.size
  claim is_selection(shuffled(partners, limit), limit)

  if partners.size > 0 { swaps_repeat_nothing(partners[..partners.size - 1], limit) }
}

// More partners begin with the same ones. So a draw that runs dry partway has run dry.
pub proof fn partners_go_on(stream: [Bool], state: State, done: Int, count: Int, limit: Int) {
  require 0 <= done <= count <= limit
  decreases count - done
  claim if partners(stream, state, count, limit) is some(longer) {
    partners(stream, state, done, limit) is some(shorter)
      and shorter.answers == longer.answers[..done]
  }

  if done < count { partners_go_on(stream, state, done, count - 1, limit) }
}

// No swap touches an earlier place.
pub proof fn later_swaps_keep_the_start(partners: [Int], done: Int, limit: Int) {
  require 0 <= done <= partners.size <= limit
  decreases partners.size
  claim shuffled(partners, limit)[..done] == shuffled(partners[..done], limit)[..done]

  if done < partners.size {
    later_swaps_keep_the_start(partners[..partners.size - 1], done, limit)
  }
}

pub proof fn swaps_lose_nothing(partners: [Int], limit: Int, number: Int) {
  require 0 <= number < limit
  decreases partners.size
  claim shuffled(partners, limit).has(number)

  if partners.size > 0 {
    swaps_lose_nothing(partners[..partners.size - 1], limit, number)
  }
}

// The partners that deal a selection: each is where the next number has got to by then.
pub spec fn partners_for(selection: [Int], limit: Int) -> [Int] {
  decreases selection.size
  claim result.size == selection.size

  number = selection.last() else return []
  earlier = partners_for(selection[..selection.size - 1], limit)
  earlier + [shuffled(earlier, limit).find(number) else 0]
}
