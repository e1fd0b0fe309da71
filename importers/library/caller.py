from stet_games import BadWeights, Dry, Failed, TooFewEntries, prize, raffle, roll

def fails(call, expected, words):
    try:
        call()
    except Failed as failure:
        assert (repr(failure), str(failure)) == (repr(expected), words), failure
    else:
        raise AssertionError(f"it didn't fail with {expected!r}")

bits = bytes.fromhex("9abcdef012345678")
assert prize(bits) == 10
assert roll(bits) == 4
assert raffle(bits, [5, 0, 3, 2], 3) == [2, 0, 3]

fails(lambda: roll(b""), Dry(), "the source of random bits has run dry")
fails(lambda: raffle(b"", [5, 0, 3, 2], 3), Dry(), "the source of random bits has run dry")
fails(lambda: raffle(bits, [5, -1], 1), BadWeights.negative(1), "the weight at index 1 is negative")
fails(
    lambda: raffle(bits, [5, 0, 3, 2], 4),
    TooFewEntries(4, 3),
    "the urn was asked for 4, but has 3 weights above zero",
)
