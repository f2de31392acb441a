#!/bin/sh
# Runs deep.stet as an optimized build, whose stack and frames differ from a development build's.
set -e
folder=$(mktemp -d)
trap 'rm -r "$folder"' EXIT
stet build test/deep.stet -o "$folder/deep"
"$folder/deep"
