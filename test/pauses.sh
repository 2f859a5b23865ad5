#!/bin/sh
# Runs tests/pauses.stet optimized, since a development build is slow enough to hide a pause.
set -eu

folder=$(mktemp -d)
trap 'rm -rf "$folder"' EXIT

stet build tests/pauses.stet -o "$folder/pauses"
"$folder/pauses"
