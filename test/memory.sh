#!/bin/sh
# A run's memory is its lattice's, and hardly grows with the number of stages.
set -eu

peak_kib() {
  env time -f %M -o kib "$PROGRAM" "$@" > /dev/null && cat kib
}

# Every stage may cost a few numbers, but not a picture or a reading of each sample.
check() {
  stages=$1
  schedule=$2
  shift 2
  short=$(peak_kib "$@" --schedule 500:100:200)
  long=$(peak_kib "$@" --schedule "$schedule")
  bytes=$(((long - short) * 1024 / stages))
  [ "$bytes" -lt 100 ] || { echo "$bytes bytes a stage for $schedule $*"; failed=1; }
}

failed=0
check 100000 500:100:0.004 --size 8 --sweeps 1
check 50000 100:500:0.008 --size 3 --sweeps 1 --compare
check 20000 500:100:0.04,100:500:0.04 --size 36 --sweeps 0
check 20000 500:100:0.02 --size 4 --sweeps 1 --film
exit $failed
