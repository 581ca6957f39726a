#!/bin/sh
# Runs bench/spacings.stet as an optimized build, which is what README.md's times are for.
set -eu

folder=$(mktemp -d)
trap 'rm -rf "$folder"' EXIT
stet build bench/spacings.stet -o "$folder/spacings"
"$folder/spacings"
