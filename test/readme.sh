#!/bin/sh
# Does what the README tells a user to: adds the package to a new program, and releases its example.
set -eu

package=$PWD
scratch=$(mktemp -d)
trap 'rm -rf "$scratch"' EXIT

# Prints the README's block of code in that language.
code_block() {
  awk -v start='```'"$1" '$0 == start { inside = 1; next } /^```$/ { inside = 0 } inside' "$package/README.md"
}

cd "$scratch"
stet new app tool empty
cd app
stet add "$package" my/keyedqueue
code_block stet >src/main.stet
stet release >release.log 2>&1 || { cat release.log; exit 1; }

out/main >printed
printf 'Next: Ada\nNext: Ben\nCho has 2 ahead\nAda: headache\nBen: broken wrist\n' | diff - printed
code_block text | diff - printed

# The example has no claims, so any that were proved are the queue's (see the top of pairing_heap.stet).
if grep '^Proved' release.log; then
  echo "A user's release had to prove the queue again. Does a pub function have a proved require?"
  exit 1
fi
