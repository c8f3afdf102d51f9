#!/bin/sh
# Adds the package to a new program by the README's own commands, and checks that its examples print
# what it shows. A caller's `stet prove` goes over the package's claims again, without
# proofs/found/, and a proof that passes here can fail there. Run it from the package's top after
# you change the README's examples, or change or prune a proof.
set -eu

package=$PWD
work=$(mktemp -d)
trap 'rm -rf "$work"' EXIT

# Prints the README's nth block of a language.
block() {
  awk -v fence="\`\`\`$1" -v wanted="$2" \
    '/^```/ { is_wanted = $0 == fence && ++seen == wanted; next } is_wanted' "$package/README.md"
}

cd "$work"
block sh 1 | sed 's/DIR/"$package"/' > setup.sh
. ./setup.sh

for example in 1 2 3; do
  block stet $example > src/main.stet
  if [ $example = 1 ]; then stet prove --thorough --fresh; fi
  stet run > "$work/printed"
  block text $example | diff - "$work/printed"
done
