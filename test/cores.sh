#!/bin/sh
# The results don't depend on the number of cores. Only the built program has real threads.
set -eu

options="--size 43 --fraction 0.3 --schedule 400:0:200 --sweeps 20"
STET_CORES=1 "$PROGRAM" $options > one
"$PROGRAM" $options > many
diff one many
