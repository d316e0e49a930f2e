#!/bin/sh
# Releases each of the README's programs in a project of its own, as a user would, and compares what
# it prints with the README. A `proved require` in this package would have to be proved there too,
# for the user's handler, so that project mustn't be left any claim to prove.
set -eu

package=$PWD
work=$(mktemp -d)
trap 'rm -rf "$work"' EXIT

# Prints the README's block in that language that has that number.
block() {
  awk -v start="\`\`\`$1" -v wanted="$2" '
    $0 == "```" { is_inside = 0 }
    is_inside { print }
    $0 == start && ++seen == wanted { is_inside = 1 }
  ' "$package/README.md"
}

for number in 1 2 3; do
  cd "$work"
  stet new "user$number" tool empty
  cd "user$number"
  rm -rf src/main.tests test
  stet add "$package" local/sendtwice
  block stet "$number" > src/main.stet

  stet prove > proved.txt 2>&1 || { cat proved.txt; exit 1; }
  if grep '^Proved' proved.txt; then exit 1; fi

  stet release
  block text "$number" > expected.txt
  test -s expected.txt
  out/main > printed.txt
  head -n "$(wc -l < expected.txt)" printed.txt | diff expected.txt -
done
