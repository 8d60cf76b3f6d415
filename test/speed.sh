#!/bin/sh
# Even on one core, the program far outruns the plain version. The bar is low, as the machine may be
# busy or have narrow vectors.
set -eu

STET_CORES=1 "$PROGRAM" --schedule 400:200:20 --sweeps 50 --compare > out 2> times
cat times
ratio=$(sed -n 's/.* \([0-9]*\) times as fast.*/\1/p' times)
[ "$ratio" -ge 8 ]
