#!/bin/sh
# Adds the package to a new program, which then has to run README.md's example without proving any
# of the package's claims. A `proved require` on a `pub` function would have every importer prove
# them all, so helpers that have one are `internal`.
set -eu

. test/new_program.sh
new_program "$package"
sed -n '/^```stet$/,/^```$/p' "$package/README.md" | grep -v '^```' > src/main.stet
stet run src/main.stet

stet prove > report 2>&1 || { cat report; exit 1; }
if grep '^Proved' report; then
  echo "an importer has to prove the package's claims"
  exit 1
fi
