#!/bin/sh
# Runs README.md's first example in a new program, as a user would, and checks what it prints.
set -e
package=$(pwd)
out=$(mktemp -d)
trap 'rm -r "$out"' EXIT

first_block() {
  awk -v fence="\`\`\`$1" 'is_in && /^```/ { exit } is_in; $0 == fence { is_in = 1 }' "$package/README.md"
}

stet new "$out/example" tool empty
cd "$out/example"
stet add "$package" records/retention
first_block stet > src/main.stet
stet build src/main.stet --dev -o "$out/program"
"$out/program" > "$out/printed"
first_block text | diff - "$out/printed"
