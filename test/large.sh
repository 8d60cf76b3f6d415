#!/bin/sh
# A lattice that's too large for a core's cache. slow/largest.sh runs the largest that's allowed.
set -eu

"$PROGRAM" --size 201 --fraction 0.25 --schedule 250@1 --compare --sample 40 --out run > out
grep -q "each with 6,090,451 A and 2,030,150 B" out
grep -q "Sample 40 matched" out
[ -s run/001-250K.png ]
