#!/bin/sh
# Measures results that are near the default limit on size, and checks that none takes more memory
# than README.md says. Run it from the package's top. It needs GNU time, 6 GB and a few minutes.
set -eu

folder=$(mktemp -d)
trap 'rm -rf "$folder"' EXIT

stated=$(sed -n 's/.*A result near the default limit .* up to about \([0-9]*\) GB.*/\1/p' README.md)
stet build bench/near_limit.stet -o "$folder/bench"

for name in $(sed -n 's/^ *"\([a-z_]*\)" =>.*/\1/p' bench/near_limit.stet); do
  rows=$(env time -f '%e %M' -o "$folder/cost.txt" "$folder/bench" "$name")
  read -r seconds kilobytes < "$folder/cost.txt"
  echo "$name: $rows rows, $seconds s, $((kilobytes / 1000)) MB, of $stated GB at most"
  test "$kilobytes" -le "$((stated * 1000000))"
done
