#!/bin/sh
# Runs tests/spacings.stet as an optimized build, which is what README.md's times are for.
set -eu

folder=$(mktemp -d)
trap 'rm -rf "$folder"' EXIT
stet build tests/spacings.stet -o "$folder/spacings"
"$folder/spacings"
