#!/bin/sh
# Adds the package to a new project as README.md says to, and proves and releases README.md's
# example there. The released program has to print just what the example's comments show. It then
# does the same for demo/tour.stet, which has to print demo/tour.txt.
set -eu

package=$PWD
project=$(mktemp -d)
trap 'rm -rf "$project"' EXIT
cd "$project"

stet new . tool empty
stet add "$package" logic/quantifiers

# Releases src/main.stet, and compares what it prints with a file.
check_prints() {
  rm -rf out proofs
  stet prove
  stet release
  out/main > printed.txt
  diff "$1" printed.txt
}

rm -f src/*
sed -n '/^```stet$/,/^```$/p' "$package/README.md" | grep -v '^```' > src/main.stet
sed -n 's|^ *// ||p' src/main.stet > expected.txt
test -s expected.txt
check_prints expected.txt

sed 's|^import quantifiers$|import logic/quantifiers|' "$package/demo/tour.stet" > src/main.stet
check_prints "$package/demo/tour.txt"
