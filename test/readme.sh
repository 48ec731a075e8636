#!/bin/sh
# Runs README.md's first program in a project of its own, and compares what it prints with the
# output that README.md gives.
set -eu

package=$(pwd)
project=$(mktemp -d)
trap 'rm -rf "$project"' EXIT

first_block() {
  awk -v fence="\`\`\`$1" '$0 == fence { inside = 1; next } inside && /^```/ { exit } inside' \
    "$package/README.md"
}

cd "$project"
cp "$package/package.stet" .
first_block stet > main.stet
first_block text > expected.txt
stet add "$package" local/gestures
stet run main.stet > printed.txt
diff expected.txt printed.txt
