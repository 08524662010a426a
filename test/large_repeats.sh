#!/bin/sh
# Builds tests/large_repeats.stet with optimization, which a .stet script wouldn't get, and runs it.
set -e
out=$(mktemp -d)
trap 'rm -r "$out"' EXIT

stet build tests/large_repeats.stet -o "$out/large_repeats"
"$out/large_repeats"
