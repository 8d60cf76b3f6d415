#!/bin/sh
# --film at most doubles the time of the default run's first, middle and last stages. slow/film.sh
# times the whole run.
set -eu

# A run without --film takes at least its sweeps' time. Both times come from one run on one core, so
# that a busy machine slows them alike.
STET_CORES=1 env time -f %e -o seconds "$PROGRAM" --film --schedule 500:100:200 > /dev/null 2> times
sweeping=$(sed -n 's/.* swaps in \([0-9.]*\) s.*/\1/p' times)
echo "$(cat seconds) s, of which the sweeps took $sweeping"
awk "BEGIN { exit !($(cat seconds) <= 2 * $sweeping) }"
