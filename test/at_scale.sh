#!/bin/sh
# Builds the benchmark, and has it write the scripts of 100,000 rules, with and without labels, and
# of an expansion whose size is over 7,000,000. It also pushes in the prenex forms of those rules.
# Each takes a second or less, and is allowed ten for a slow or busy machine.
set -eu

folder=$(mktemp -d)
trap 'rm -rf "$folder"' EXIT

stet build bench/main.stet -o "$folder/bench"
"$folder/bench" 100000 > "$folder/times.txt"
cat "$folder/times.txt"
test "$(grep -Ec '^smt_script.*: [0-9]{1,4} ms' "$folder/times.txt")" -eq 3
test "$(grep -Ec '^miniscope of a prenex.*: [0-9]{1,4} ms' "$folder/times.txt")" -eq 2
