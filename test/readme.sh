#!/bin/sh
# The first example in README.md runs as shown, and prints what README.md says that it does.
set -eu

package=$PWD
project=$(mktemp -d)
trap 'rm -rf "$project"' EXIT
cd "$project"
cp "$package/package.stet" .
mkdir src

# Prints README.md's first block of code in a language.
first_block() {
  awk -v fence='```'"$1" 'is_inside && /^```/ { exit } is_inside; $0 == fence { is_inside = 1 }' \
    "$package/README.md"
}

first_block stet > src/main.stet
stet add "$package" local/packedzones
stet run src/main.stet > printed
first_block text | diff - printed
