#!/bin/sh
# Releases each page's program in a project of its own, as a user would, and compares what it prints
# with the page. A `proved require` in this package would have to be proved there too, for the
# user's handler, so that project mustn't be left any claim to prove.
set -eu

package=$PWD
work=$(mktemp -d)
trap 'rm -rf "$work"' EXIT

# Prints a page's block in that language.
block() {
  awk -v start="\`\`\`$1" '
    $0 == "```" { is_inside = 0 }
    is_inside { print }
    $0 == start { is_inside = 1 }
  ' "$package/$2"
}

for page in README.md docs/worker.md docs/retry-delays.md; do
  cd "$work"
  rm -rf user
  stet new user tool empty
  cd user
  rm -rf src/main.tests test
  stet add "$package" local/sendtwice
  block stet "$page" > src/main.stet

  stet prove > proved.txt 2>&1 || { cat proved.txt; exit 1; }
  if grep '^Proved' proved.txt; then exit 1; fi

  stet release
  block text "$page" > expected.txt
  test -s expected.txt
  out/main > printed.txt
  diff expected.txt printed.txt
done
