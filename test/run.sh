#!/bin/sh
# Runs the built program, $PROGRAM, in an empty folder. Only it has real threads and vectors.
set -eu

# The results don't depend on the number of cores.
options="--size 43 --fraction 0.3 --schedule 400:0:200 --sweeps 20"
STET_CORES=1 "$PROGRAM" $options > one
"$PROGRAM" $options > many
diff one many

# A sample matches the plain version, whether or not its lines fill whole vectors.
for size in 3 8 17 32 43; do
  "$PROGRAM" --size $size --schedule 500:0:250 --sweeps 20 --compare --sample $size > out
  grep -q "Sample $size matched" out
done

# An even mix separates a little below the critical point, since the crystal is small.
"$PROGRAM" --size 16 --schedule 400:160:40 > out
grep -q "separated fastest between 280 K and 240 K" out
grep -q "start to separate at 314.1 K" out
"$PROGRAM" --size 16 --attraction 0 --sweeps 5 | grep "no clear point of separation"

# A threshold finds the point before the run has gone far past it.
"$PROGRAM" --threshold 0.33 > out
grep -q "separated between 320 K and 300 K, where clumping reached 0.33" out
