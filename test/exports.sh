#!/bin/sh
# Every failure of every public call can be passed on to each language, as can the package's other
# plain data. An export has to list all that it can fail with, and this one makes every call.
set -eu

. test/new_program.sh

new_library "$package"
cp "$importers/every_call/calls.stet" "$importers/every_call/games.stet" .
stet check games.stet --lib python,rust,c,js
