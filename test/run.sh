#!/bin/sh
# Runs the built program, $PROGRAM, in an empty folder. Only it has real threads and vectors.
set -eu

# The results don't depend on the number of cores.
options="--size 43 --fraction 0.3 --schedule 400:0:200 --sweeps 20"
STET_CORES=1 "$PROGRAM" $options > one
"$PROGRAM" $options > many
diff one many
