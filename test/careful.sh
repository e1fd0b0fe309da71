#!/bin/sh
# A program under `must only panic explicitly` has to prove its own indexes and sums. Those in
# importers/careful/ use a draw with no check on its answer.
set -eu

. test/new_program.sh
new_program "$package"

# The program $1 has to prove, release and print $2.
prints() {
  echo "Trying $1"
  cp "$importers/careful/$1" src/main.stet
  stet prove
  stet release
  printed=$(out/main)
  [ "$printed" = "$2" ] || { echo "expected $2, but $1 printed $printed"; exit 1; }
}

# The program $1 has to be refused, and because of the guard $2.
is_refused() {
  cp "$importers/careful/$1" src/main.stet
  for command in prove release; do
    if stet "$command" > report 2>&1; then
      echo "stet $command accepted $1, whose index can be out of range"
      exit 1
    fi

    grep -F "Can't prove \`$2\`" report || { cat report; exit 1; }
  done
}

prints name_from_bytes.stet 'bob'
prints name_from_own_source.stet 'cy'
prints name_from_seed.stet 'cy'
prints chosen_name.stet 'cy'
prints chosen_divisor.stet '4'
prints sum_of_dice.stet '4'
prints shuffle_by_hand.stet '[3, 1, 4, 5, 2]'
prints name_from_bits.stet 'cy'
prints float_in_range.stet 'true'
prints big_difference.stet '1000000000000000000000000000000'
prints deal_and_raffle.stet '5 ann,bob,cy,di,ed'
is_refused limit_too_high.stet 'sampler.below(4) < 3'

# Asking who's left in an urn costs no bounds, of its own draws or of any others.
prints urn_count_then_draw.stet 'ann'
prints urn_count_after_winners.stet '0 1 bob'
prints urn_count_as_limit.stet 'cy,ann,di 0'
is_refused urn_too_large.stet 'sampler.draw(urn) < 2'
