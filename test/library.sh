#!/bin/sh
# A careful library that uses the package has to release for other languages, and give its callers
# the right answers and failures. A release with `--lib` can refuse code that a plain one accepts.
# This needs python3, cargo and cc.
set -eu

. test/new_program.sh
new_library "$package"
cp -R "$importers/library/." .

for language in python rust c js; do
  stet release games.stet --lib "$language" -o "dist/$language"
done

python3 -m zipfile -e dist/python/*.whl site-packages
PYTHONPATH=site-packages python3 -B caller.py

cargo run --offline --quiet --manifest-path rust/Cargo.toml

cc -iquote dist/c caller.c dist/c/games_rt.c dist/c/libgames.a -pthread -o caller
./caller

# The JavaScript isn't run, but each failure has to have a class of its own.
for failure in BadWeights Dry TooFewEntries; do
  grep -F "export declare const $failure:" dist/js/index.d.ts
done
