#!/bin/sh
# Times $PROGRAM on a study of one film in three runs, and checks that the results haven't changed.
set -eu
. "$(dirname "$0")/../test/checksum.sh"

check 1744518846 --size 32 --attraction 12 --schedule 360:240:10 --sweeps 2000
check 3736038254 --size 64 --fraction 0.3 --attraction 12 --schedule 500:100:20,0 --sweeps 200
check 1710403893 --size 250 --fraction 0.4 --attraction 12 --schedule 400:200:50 --sweeps 10
