#!/bin/sh
# Adds the package to a new project as README.md says to, and runs README.md's example there. The
# example has to print just what its comments show.
set -eu

package=$PWD
project=$(mktemp -d)
trap 'rm -rf "$project"' EXIT
cd "$project"

stet new . tool empty
stet add "$package" logic/quantifiers

rm -f src/*
sed -n '/^```stet$/,/^```$/p' "$package/README.md" | grep -v '^```' > src/main.stet
sed -n 's|^ *// ||p' src/main.stet > expected.txt
test -s expected.txt

stet run src/main.stet > printed.txt
diff expected.txt printed.txt
