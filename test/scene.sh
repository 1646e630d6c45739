#!/bin/sh
# The optimized package gives the pinned integers on 20 frames of the scene.
# The second build runs what a processor without AVX-512 would.
set -eu
work=$(mktemp -d)
trap 'rm -rf "$work"' EXIT

for flag in "" --no-avx512; do
  stet build bench/scene/main.stet $flag -o "$work/scene"
  "$work/scene" plan "$work/plan" --short
  found=$("$work/scene" play "$work/plan")
  echo "$found"
  test "$found" = "10404 touching, 22236 contacts, 4176 broken, digest 37ceeff900fca424"
done
