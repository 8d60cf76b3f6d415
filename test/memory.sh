#!/bin/sh
# A run's memory is its lattice's, and hardly grows with the number of stages.
set -eu

peak_kib() {
  python3 -c '
import resource, subprocess, sys
subprocess.run(sys.argv[1:], check=True, stdout=subprocess.DEVNULL)
print(resource.getrusage(resource.RUSAGE_CHILDREN).ru_maxrss)' "$PROGRAM" "$@"
}

kib=$(peak_kib --size 8 --schedule 500:100:0.004 --sweeps 1)
[ "$kib" -lt 40000 ] || { echo "100,000 stages took $kib KiB"; exit 1; }
