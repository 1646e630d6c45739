#!/bin/sh
# README.md's example prints what README.md says that it does. It imports the package from this
# folder, since `stet add` takes minutes.
set -eu
mkdir -p tmp
work=$(mktemp -d tmp/readme.XXXXXX)
trap 'rm -rf "$work"' EXIT

block() { sed -n "/^\`\`\`$1\$/,/^\`\`\`\$/p" README.md | sed '1d; $d'; }

block stet | sed 's|^import local/voxeltouch|import /voxeltouch|' > "$work/main.stet"
stet run "$work/main.stet" > "$work/found"
cat "$work/found"
block text | diff - "$work/found"
