#!/bin/sh
# Counts the bits that a billion choices waste. It takes 5 to 10 minutes, so the gate leaves it out.
# Run it from the package's top.
set -eu

. test/new_program.sh

new_program "$package"
cp "$importers/waste.stet" src/main.stet
stet build
tmp/main
