#!/bin/sh
# The optimized package gives the pinned integers on 20 frames of the scene.
# The second build runs what a processor without AVX-512 would.
set -eu
work=$(mktemp -d)
trap 'rm -rf "$work"' EXIT

for flag in "" --no-avx512; do
  stet build bench/scene/main.stet $flag -o "$work/scene"
  "$work/scene" plan "$work/plan" --short
  found=$("$work/scene" play "$work/plan")
  echo "$found"
  test "$found" = "10404 touching, 22238 contacts, 4184 broken, digest 082bf8def237d608"
done
