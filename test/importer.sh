#!/bin/sh
# Adds the package to a new program, which then has to run README.md's example, and print what
# README.md shows, without proving any of the package's claims. A `proved require` on a `pub`
# function would have every importer prove them all, so helpers that have one are `internal`.
set -eu

. test/new_program.sh

# Prints README.md's block of code in the language $1.
readme_block() {
  sed -n '/^```'"$1"'$/,/^```$/p' "$package/README.md" | grep -v '^```'
}

# Claims that are proved just to settle a guard aren't in the report. So the program gets a copy in
# which the pool's claim is false, and would fail if it had to prove that.
mkdir "$scratch/copy"
cp ./*.stet "$scratch/copy"
sed 's/^  claim @value < @range$/& and false/' pool.stet > "$scratch/copy/pool.stet"
grep -q 'and false$' "$scratch/copy/pool.stet"

new_program "$scratch/copy"
readme_block stet > src/main.stet
stet run > printed
readme_block text | diff - printed

stet prove > report 2>&1 || { cat report; exit 1; }
if grep '^Proved' report; then
  echo "an importer has to prove the package's claims"
  exit 1
fi

# That holds even if it has an index that the claims would settle.
cp "$importers/no_proofs.stet" src/main.stet
stet prove
stet release
