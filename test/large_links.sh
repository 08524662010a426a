#!/bin/sh
# Builds tests/large_links.stet with optimization, which a .stet script wouldn't get, and runs it.
set -e
out=$(mktemp -d)
trap 'rm -r "$out"' EXIT

stet build tests/large_links.stet -o "$out/large_links"
"$out/large_links"
