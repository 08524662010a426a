#!/bin/sh
# Builds tests/millions.stet with optimization, which a .stet script wouldn't get, and runs it with
# and without AVX-512.
set -e
out=$(mktemp -d)
trap 'rm -r "$out"' EXIT

stet build tests/millions.stet -o "$out/widest"
"$out/widest"
stet build tests/millions.stet --no-avx512 -o "$out/narrower"
"$out/narrower"
