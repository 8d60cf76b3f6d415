#!/bin/sh
# A run's pictures sort by name into the order of its stages.
set -eu
export LC_ALL=C

"$PROGRAM" --size 3 --schedule 1000:1:1 --sweeps 1 --out film > /dev/null
for name in 0001-1000K.png 0101-900K.png 1000-1K.png; do
  [ -s "film/$name" ] || { echo "there's no $name"; exit 1; }
done
