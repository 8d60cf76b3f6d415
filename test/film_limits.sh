#!/bin/sh
# What --film may cost in memory and time. slow/film.sh runs the largest film.
set -eu

# Size 256 has an eighth of size 512's sites, so it gets an eighth of 5 GiB.
env time -f %M -o kib "$PROGRAM" --film --size 256 --schedule 300@0,300@1 > /dev/null
echo "$(cat kib) KiB at size 256"
[ "$(cat kib)" -le $((640 * 1024)) ]

# A run without --film takes at least its sweeps' time. Both times come from one run on one core, so
# that a busy machine slows them alike.
STET_CORES=1 env time -f %e -o seconds "$PROGRAM" --film > /dev/null 2> times
sweeping=$(sed -n 's/.* swaps in \([0-9.]*\) s.*/\1/p' times)
echo "$(cat seconds) s, of which the sweeps took $sweeping"
awk "BEGIN { exit !($(cat seconds) <= 2 * $sweeping) }"
