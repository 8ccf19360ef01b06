#!/bin/bash
# Runs README.md's first example in a new project, and checks that it prints what README.md shows.
set -eu

package=$PWD
work=$(mktemp -d)
trap 'rm -rf "$work"' EXIT

# Prints README.md's first block of code in this language.
first_block() {
  awk -v fence='```'"$1" 'inside && /^```/ { exit } inside; $0 == fence { inside = 1 }' \
    "$package/README.md"
}

mkdir "$work/src"
cd "$work"
cp "$package/package.stet" .
stet add "$package" local/quantized
first_block stet > src/main.stet
stet run src/main.stet > printed
first_block text | diff - printed
