#!/bin/sh
# Adds the package to a new project as README.md says to, and proves and releases README.md's
# example there. The released program has to print just what the example's comments show.
set -eu

package=$PWD
project=$(mktemp -d)
trap 'rm -rf "$project"' EXIT
cd "$project"

stet new . tool empty
stet add "$package" logic/quantifiers

rm -f src/*
sed -n '/^```stet$/,/^```$/p' "$package/README.md" | grep -v '^```' > src/main.stet
sed -n 's|^ *// ||p' src/main.stet > expected.txt
test -s expected.txt

stet prove
stet release
out/main > printed.txt
diff expected.txt printed.txt
