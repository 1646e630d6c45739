#!/bin/sh
# The optimized package stops the benchmark's pairs at the pinned moments, and sweeps the largest
# bodies. The second build runs what a processor without AVX-512 would.
set -eu
work=$(mktemp -d)
trap 'rm -rf "$work"' EXIT

cat > "$work/expected" <<'END'
chips, hitting: 500 hit, at moments that add up to 715477055990
boxes, hitting: 500 hit, at moments that add up to 675345394182
balls, hitting: 500 hit, at moments that add up to 1029143263797
rubble, hitting: 500 hit, at moments that add up to 682143692251
the widest plates, spinning as they meet: 1 hit, at moments that add up to 2281713145
a chip skimming into a far wall: 1 hit, at moments that add up to 0
END

for flag in "" --no-avx512; do
  stet build bench/sweeps.stet $flag -o "$work/sweeps"
  "$work/sweeps" > "$work/found"
  cat "$work/found"
  sed -E '/: 0 hit/d; s/ +[0-9]+ us for [0-9]+ pairs?//' "$work/found" | diff "$work/expected" -
done
