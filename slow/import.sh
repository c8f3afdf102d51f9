#!/bin/sh
# Adds the package to a new program, as the README says, and proves the README's example there. A
# caller's `stet prove` goes over the package's claims again, without proofs/found/, and a proof
# that passes here can fail there. Run it from the package's top after you change or prune a proof.
set -eu

package=$PWD
work=$(mktemp -d)
trap 'rm -rf "$work"' EXIT

cd "$work"
stet new game tool > /dev/null
cd game
rm src/* test/*
awk '/^```/ { is_code = /stet/; next } is_code' "$package/README.md" > src/main.stet
stet add "$package" games/hexthreat
stet prove --thorough --fresh
stet run | grep -x '17 cells to stop on'
