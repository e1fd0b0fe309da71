use std::fmt::{Debug, Display};
use stet_games::{prize, raffle, roll, stet, BadWeights, Dry, RaffleFailure, TooFewEntries};

fn fails<T, F>(result: Result<T, stet::Error<F>>, expected: F, words: &str)
where
    F: Debug + Display + PartialEq,
{
    let Err(stet::Error::Failed(failure)) = result else { panic!("expected {expected:?}") };
    assert_eq!(failure, expected);
    assert_eq!(failure.to_string(), words);
}

fn main() {
    let bits = 0x9abcdef012345678_u64.to_be_bytes();
    assert_eq!(prize(&bits).unwrap(), Some(10));
    assert_eq!(roll(&bits).unwrap(), 4);
    assert_eq!(raffle(&bits, &[5, 0, 3, 2], 3).unwrap(), [2, 0, 3]);

    let dry = "the source of random bits has run dry";
    fails(roll(&[]), Dry {}, dry);
    fails(raffle(&[], &[5, 0, 3, 2], 3), RaffleFailure::Dry(Dry {}), dry);
    fails(
        raffle(&bits, &[5, -1], 1),
        RaffleFailure::BadWeights(BadWeights::Negative(1)),
        "the weight at index 1 is negative",
    );
    fails(
        raffle(&bits, &[5, 0, 3, 2], 4),
        RaffleFailure::TooFewEntries(TooFewEntries { asked: 4, above_zero: 3 }),
        "the urn was asked for 4, but has 3 weights above zero",
    );
}
