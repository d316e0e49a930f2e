#!/bin/sh
# Releases the README's program in a project of its own, as a user would, and compares what it
# prints with the README. A `proved require` in this package would have to be proved there too, for
# the user's handler, so that project mustn't be left any claim to prove.
set -eu

package=$PWD
work=$(mktemp -d)
trap 'rm -rf "$work"' EXIT

# Prints the README's block in that language.
block() { sed -n "/^\`\`\`$1\$/,/^\`\`\`\$/p" "$package/README.md" | sed '1d;$d'; }

cd "$work"
stet new user tool empty
cd user
rm -rf src/main.tests test
stet add "$package" local/sendtwice
block stet > src/main.stet

stet prove > proved.txt 2>&1 || { cat proved.txt; exit 1; }
if grep '^Proved' proved.txt; then exit 1; fi

stet release
block text > expected.txt
test -s expected.txt
out/main > printed.txt
head -n "$(wc -l < expected.txt)" printed.txt | diff expected.txt -
