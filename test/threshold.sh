#!/bin/sh
# A threshold finds the point before the run has gone far past it.
set -eu

"$PROGRAM" --threshold 0.33 > out
grep -q "separated between 320 K and 300 K, where clumping reached 0.33" out
