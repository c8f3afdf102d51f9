#!/bin/sh
# Adds the package to a new program, as the README says, and runs the README's examples there. A
# caller's `stet prove` goes over the package's claims again, without proofs/found/, and a proof
# that passes here can fail there. Run it from the package's top after you change or prune a proof.
set -eu

package=$PWD
work=$(mktemp -d)
trap 'rm -rf "$work"' EXIT

use_example() {
  awk -v wanted="$1" '/^```/ { is_code = /stet/ && ++seen == wanted; next } is_code' \
    "$package/README.md" > src/main.stet
}

cd "$work"
stet new game tool > /dev/null
cd game
rm src/* test/*
use_example 1
stet add "$package" games/hexthreat
stet prove --thorough --fresh
stet run | grep -x '17 cells to stop on'

use_example 2
stet run > "$work/printed"
diff - "$work/printed" <<'END'
In the gun's sight: true
Shoot back from [(2, 0), (2, 1)]
Hide at (5, 1)
Hide at (4, 2)
Hide at (5, 2)
END

use_example 3
stet run > "$work/printed"
diff - "$work/printed" <<'END'
Loads back: true
{"column":1,"row":2}
No step is free
END
