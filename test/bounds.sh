#!/bin/sh
# A careful program or library can rely on each draw's bounds, for any arguments, bits and kind of
# source, and whatever else it asks of the package.
#
# The package's own proofs can't show that. They may assume that the code which a claim calls will
# return, and the proof of an importer's guard may not. One such call is enough to cost a program
# all of its bounds, even those of other draws, and it may only do so if the program runs that code
# too. So this one makes every public call, including those that draw nothing.
set -eu

. test/new_program.sh

new_program "$package"
cp "$importers/every_call/calls.stet" "$importers/every_call/main.stet" src
stet prove
stet release

new_library "$package"
cp "$importers/every_call/calls.stet" "$importers/every_call/games.stet" .
stet release games.stet --lib c -o dist/c
