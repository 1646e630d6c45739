#!/bin/sh
# The clipping's floats give the answers of integer arithmetic, for every input.
set -eu
work=$(mktemp -d)
trap 'rm -rf "$work"' EXIT

stet build checks/clip.stet -o "$work/clip"
found=$("$work/clip")
echo "$found"
test "$found" = "0 wrong"
