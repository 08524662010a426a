#!/bin/sh
# Builds tests/millions.stet with optimization, which a .stet script wouldn't get, and runs it.
set -e
out=$(mktemp -d)
trap 'rm -r "$out"' EXIT

stet build tests/millions.stet -o "$out/widest"
"$out/widest"
