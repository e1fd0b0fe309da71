// The plain data that the package takes and fails with. Callers get these from fairdraw.stet.
//
// A library can't pass a type to Python or Rust if it's declared in a private module, even if it
// has a public alias. So this module is public, and holds nothing else.

pub module

// From 1 to 64 fair bits, which are the lowest `count` bits of `bits`. The highest of those comes
// first in the stream, and any bits above them are ignored.
pub data Chunk { bits: u64, count: Int } where 1 <= count <= 64

// The source ended before a draw was settled, or an earlier draw had already failed.
pub data Dry {}

Dry is Shown {
  fn text(self) -> Text { "the source of random bits has run dry" }
}

// Why some numbers can't be weights. An empty list is `all_zero`.
pub type BadWeights = negative(Size) | all_zero

BadWeights is Shown {
  fn text(self) -> Text {
    match self {
      :negative(at) => "the weight at index {at} is negative"
      :all_zero => "no weight is above zero"
    }
  }
}

// An urn was asked for more winners than it has weights above zero. One index is one winner.
pub data TooFewEntries { asked: Int, above_zero: Size }

TooFewEntries is Shown {
  fn text(self) -> Text {
    "the urn was asked for {@asked}, but has {@above_zero.with_noun("weight", "weights")} above zero"
  }
}
