#!/bin/sh
# bounds.sh and exports.sh cover only the calls that importers/every_call/calls.stet makes. So this
# fails if the package has a public call that's missing there.
set -eu

. test/new_program.sh

# `stet doc` lists a name's uses only within its own project, so the calls join a copy of this one.
mkdir "$scratch/user"
cp ./*.stet "$scratch"
sed 's,^import me/,import ,' "$importers/every_call/calls.stet" > "$scratch/user/calls.stet"
cd "$scratch"

for module in $(grep -l '^pub module' ./*.stet); do
  stet doc "$module" --quiet
done > interface

functions=$(sed -En 's/^(pub|export) ([a-z]+ )*fn ([A-Za-z0-9_.]+).*/\3/p' interface)
members=$(sed -En '/^pub trait Source/,/^}/s/^  ([a-z0-9_]+)[(<].*/Source.\1/p' source.stet)
: "${functions:?none were found}" "${members:?none were found}"

for name in $functions $members; do
  stet doc "$name" -v > uses
  grep -q '^  user/calls.stet:[0-9:]* in [^ ]*$' uses || {
    echo "calls.stet has to call $name"
    exit 1
  }
done

# It lists no uses for a line such as `Dry is Shown`. That one needs a call of `use_as_shown<Dry>`.
sed -En 's/^(pub )?([^ ]+) is ([^ ]+).*/\2 \3/p' interface | while read -r type trait; do
  grep -qi "^ *use_as_$trait<$type>(" user/calls.stet || {
    echo "calls.stet has to use $type as $trait"
    exit 1
  }
done
