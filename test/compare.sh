#!/bin/sh
# A sample matches the plain version, whether or not its lines fill whole vectors. Only the built
# program has real ones.
set -eu

for size in 3 8 17 32 43; do
  "$PROGRAM" --size $size --schedule 500:0:250 --sweeps 20 --compare --sample $size > out
  grep -q "Sample $size matched" out
done
