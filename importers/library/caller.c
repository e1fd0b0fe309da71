#include "games.h"
#include <assert.h>
#include <string.h>

typedef games_IntListOrBadWeightsOrDryOrTooFewEntries Raffle;

#define FAILS(raffle, type) \
  (raffle.kind == games_IntListOrBadWeightsOrDryOrTooFewEntries_failed && \
   raffle.failed.kind == games_BadWeightsOrDryOrTooFewEntries_##type)

int main(void) {
  games_Bytes bits = {(uint8_t[]){0x9a, 0xbc, 0xde, 0xf0, 0x12, 0x34, 0x56, 0x78}, 8};
  games_Bytes empty = {bits.data, 0};
  games_IntSlice weights = {(int64_t[]){5, 0, 3, 2}, 4};
  assert(games_prize(bits).is_some && games_prize(bits).value == 10);

  games_IntOrDry roll = games_roll(bits);
  assert(roll.kind == games_IntOrDry_ok && roll.ok == 4);
  roll = games_roll(empty);
  assert(roll.kind == games_IntOrDry_failed);

  char dry[] = "the source of random bits has run dry";
  games_Text words = games_dry_text(&roll.failed);
  assert(words.size == strlen(dry) && memcmp(words.data, dry, words.size) == 0);

  Raffle raffle = games_raffle(bits, weights, 3);
  assert(raffle.kind == games_IntListOrBadWeightsOrDryOrTooFewEntries_ok && raffle.ok.size == 3);
  assert(raffle.ok.data[0] == 2 && raffle.ok.data[1] == 0 && raffle.ok.data[2] == 3);

  raffle = games_raffle(empty, weights, 3);
  assert(FAILS(raffle, Dry));

  raffle = games_raffle(bits, (games_IntSlice){(int64_t[]){5, -1}, 2}, 1);
  assert(FAILS(raffle, BadWeights) && raffle.failed.BadWeights.kind == games_BadWeights_negative);
  assert(raffle.failed.BadWeights.negative == 1);

  raffle = games_raffle(bits, weights, 4);
  assert(FAILS(raffle, TooFewEntries) && raffle.failed.TooFewEntries.asked == 4);
  assert(raffle.failed.TooFewEntries.above_zero == 3);
}
