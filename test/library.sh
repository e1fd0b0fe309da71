#!/bin/sh
# A careful library that uses the package has to release for other languages, and give its callers
# the right thing. A release with `--lib` can refuse code that a plain one accepts.
set -eu

. test/new_program.sh
new_library "$package"

cat > games.stet <<'END'
must only panic explicitly

import me/fairdraw { ByteSource, Sampler, Urn }

export fn prize(bytes: [u8]) -> Int? {
  var sampler = Sampler.new(ByteSource.new(copy bytes))
  urn = Urn.new([5, 0, 3]) catch _ { return none }
  if urn.count_above_zero() == 0 { return none }
  index = sampler.draw(urn) catch _ { return none }
  [10, 20, 30][index]
}
END

for language in python rust c js; do
  stet release games.stet --lib "$language" -o "dist/$language"
done

python3 -m zipfile -e dist/python/*.whl site-packages
PYTHONPATH=site-packages python3 -B - <<'END'
from stet_games import prize

assert prize(bytes.fromhex("9abcdef012345678")) == 10
END
