#!/bin/sh
# A careful library that uses the package has to release for other languages, and give its callers
# the right answers and failures. A release with `--lib` can refuse code that a plain one accepts.
# This needs python3, cargo and cc.
set -eu

. test/new_program.sh
new_library "$package"

cat > games.stet <<'END'
must only panic explicitly

import me/fairdraw { BadWeights, ByteSource, Dry, Sampler, TooFewEntries, Urn }

export fn prize(bytes: [u8]) -> Int? {
  var sampler = Sampler.new(ByteSource.new(copy bytes))
  urn = Urn.new([5, 0, 3]) catch _ { return none }
  if urn.count_above_zero() == 0 { return none }
  index = sampler.draw(urn) catch _ { return none }
  [10, 20, 30][index]
}

export fn roll(bytes: [u8]) -> Int fails Dry {
  var sampler = Sampler.new(ByteSource.new(copy bytes))
  sampler.below(6)
}

export fn raffle(bytes: [u8], weights: [Int], count: Size) -> List<Size>
    fails BadWeights | Dry | TooFewEntries {
  var sampler = Sampler.new(ByteSource.new(copy bytes)), urn = Urn.new(weights)
  sampler.draw_winners(edit urn, count)
}

// C gets a failure as plain data, so it has to ask for the words.
export fn dry_text(failure: Dry) -> Text { "{failure}" }
END

for language in python rust c js; do
  stet release games.stet --lib "$language" -o "dist/$language"
done

python3 -m zipfile -e dist/python/*.whl site-packages
PYTHONPATH=site-packages python3 -B - <<'END'
from stet_games import BadWeights, Dry, Failed, TooFewEntries, prize, raffle, roll

def fails(call, expected, words):
    try:
        call()
    except Failed as failure:
        assert (repr(failure), str(failure)) == (repr(expected), words), failure
    else:
        raise AssertionError(f"it didn't fail with {expected!r}")

bits = bytes.fromhex("9abcdef012345678")
assert prize(bits) == 10
assert roll(bits) == 4
assert raffle(bits, [5, 0, 3, 2], 3) == [2, 0, 3]

fails(lambda: roll(b""), Dry(), "the source of random bits has run dry")
fails(lambda: raffle(b"", [5, 0, 3, 2], 3), Dry(), "the source of random bits has run dry")
fails(lambda: raffle(bits, [5, -1], 1), BadWeights.negative(1), "the weight at index 1 is negative")
fails(
    lambda: raffle(bits, [5, 0, 3, 2], 4),
    TooFewEntries(4, 3),
    "the urn was asked for 4, but has 3 weights above zero",
)
END

mkdir -p rust/src
cat > rust/Cargo.toml <<'END'
[package]
name = "caller"
edition = "2021"

[dependencies]
stet_games = { path = "../dist/rust" }
END

cat > rust/src/main.rs <<'END'
use std::fmt::{Debug, Display};
use stet_games::{prize, raffle, roll, stet, BadWeights, Dry, RaffleFailure, TooFewEntries};

fn fails<T, F>(result: Result<T, stet::Error<F>>, expected: F, words: &str)
where
    F: Debug + Display + PartialEq,
{
    let Err(stet::Error::Failed(failure)) = result else { panic!("expected {expected:?}") };
    assert_eq!(failure, expected);
    assert_eq!(failure.to_string(), words);
}

fn main() {
    let bits = 0x9abcdef012345678_u64.to_be_bytes();
    assert_eq!(prize(&bits).unwrap(), Some(10));
    assert_eq!(roll(&bits).unwrap(), 4);
    assert_eq!(raffle(&bits, &[5, 0, 3, 2], 3).unwrap(), [2, 0, 3]);

    let dry = "the source of random bits has run dry";
    fails(roll(&[]), Dry {}, dry);
    fails(raffle(&[], &[5, 0, 3, 2], 3), RaffleFailure::Dry(Dry {}), dry);
    fails(
        raffle(&bits, &[5, -1], 1),
        RaffleFailure::BadWeights(BadWeights::Negative(1)),
        "the weight at index 1 is negative",
    );
    fails(
        raffle(&bits, &[5, 0, 3, 2], 4),
        RaffleFailure::TooFewEntries(TooFewEntries { asked: 4, above_zero: 3 }),
        "the urn was asked for 4, but has 3 weights above zero",
    );
}
END

cargo run --offline --quiet --manifest-path rust/Cargo.toml

cat > caller.c <<'END'
#include "games.h"
#include <assert.h>
#include <string.h>

typedef games_IntListOrBadWeightsOrDryOrTooFewEntries Raffle;

#define FAILS(raffle, type) \
  (raffle.kind == games_IntListOrBadWeightsOrDryOrTooFewEntries_failed && \
   raffle.failed.kind == games_BadWeightsOrDryOrTooFewEntries_##type)

int main(void) {
  games_Bytes bits = {(uint8_t[]){0x9a, 0xbc, 0xde, 0xf0, 0x12, 0x34, 0x56, 0x78}, 8};
  games_Bytes empty = {bits.data, 0};
  games_IntSlice weights = {(int64_t[]){5, 0, 3, 2}, 4};
  assert(games_prize(bits).is_some && games_prize(bits).value == 10);

  games_IntOrDry roll = games_roll(bits);
  assert(roll.kind == games_IntOrDry_ok && roll.ok == 4);
  roll = games_roll(empty);
  assert(roll.kind == games_IntOrDry_failed);

  char dry[] = "the source of random bits has run dry";
  games_Text words = games_dry_text(&roll.failed);
  assert(words.size == strlen(dry) && memcmp(words.data, dry, words.size) == 0);

  Raffle raffle = games_raffle(bits, weights, 3);
  assert(raffle.kind == games_IntListOrBadWeightsOrDryOrTooFewEntries_ok && raffle.ok.size == 3);
  assert(raffle.ok.data[0] == 2 && raffle.ok.data[1] == 0 && raffle.ok.data[2] == 3);

  raffle = games_raffle(empty, weights, 3);
  assert(FAILS(raffle, Dry));

  raffle = games_raffle(bits, (games_IntSlice){(int64_t[]){5, -1}, 2}, 1);
  assert(FAILS(raffle, BadWeights) && raffle.failed.BadWeights.kind == games_BadWeights_negative);
  assert(raffle.failed.BadWeights.negative == 1);

  raffle = games_raffle(bits, weights, 4);
  assert(FAILS(raffle, TooFewEntries) && raffle.failed.TooFewEntries.asked == 4);
  assert(raffle.failed.TooFewEntries.above_zero == 3);
}
END

cc -iquote dist/c caller.c dist/c/games_rt.c dist/c/libgames.a -pthread -o caller
./caller

# The JavaScript isn't run, but each failure has to have a class of its own.
for failure in BadWeights Dry TooFewEntries; do
  grep -F "export declare const $failure:" dist/js/index.d.ts
done
