#!/bin/sh
# Does what millions.sh does, without AVX-512.
set -e
out=$(mktemp -d)
trap 'rm -r "$out"' EXIT

stet build tests/millions.stet --no-avx512 -o "$out/narrower"
"$out/narrower"
